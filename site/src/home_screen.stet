// A person's studies.
import icons { Icon }
import ../../src/account
import ../../src/studies { Listed }
import ./layout { Shell }
import ./study_layout { StageBadge }

view Home() at "/" in Shell {
  live mine = await Server.studies.mine()
  live may_lead = await Server.account.may_lead()

  <header>
    <h1>"Your studies"</h1>
    if @may_lead {
      <a class="button primary" href="/new"><Icon name={icons.plus}/>"New study"</a>
    }
  </header>
  if @mine.is_empty() {
    <p class="empty">
      if @may_lead {
        "Start a study, write its statements, and invite a panel of experts to rate them."
      } else {
        "You aren't on a panel now. A study will appear here when its lead invites you."
      }
    </p>
  }
  <div class="study-cards">
    for listed in @mine key listed.study.id { <StudyCard listed={listed}/> }
  </div>
}

view StudyCard(listed: Listed) {
  live study = listed.study

  <a class="card study-card" href="/studies/{@study.id}">
    <h2>{@study.plan.title}</h2>
    <p class="muted">
      if @study.is_lead { "You lead this study" } else { "Led by {@study.lead}" }
    </p>
    <p class="row">
      <StageBadge study={@study}/>
      if listed.unanswered > 0 {
        <strong>"{listed.unanswered.with_noun("statement", "statements")} to rate"</strong>
      }
    </p>
  </a>
}
