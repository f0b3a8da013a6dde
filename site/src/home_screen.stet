// A person's studies.
import icons { Icon }
import ../../src/account
import ../../src/studies
import ./layout { Shell }

view Home() at "/" in Shell {
  live mine = await Server.studies.mine()
  live may_lead = await Server.account.may_lead()

  <header>
    <h1>"Your studies"</h1>
    if @may_lead {
      <a class="button primary" href="/new"><Icon name={icons.plus}/>"New study"</a>
    }
  </header>
  for study in @mine {
    <a class="card study-card" href="/studies/{study.id}"><h3>{study.plan.title}</h3></a>
  }
}
