// A person's studies, and the screen that starts a new one.
import icons { Icon }
import router
import ../../src/account
import ../../src/studies
import ./layout { Field, Shell }

view Home() at "/" in Shell {
  live led = await Server.studies.led()
  live may_lead = await Server.account.may_lead()

  <header>
    <h1>"Your studies"</h1>
    if @may_lead {
      <a class="button primary" href="/new"><Icon name={icons.plus}/>"New study"</a>
    }
  </header>
  for study in @led { <div class="card study-card"><h3>{study.title}</h3></div> }
}

view NewStudy() at "/new" in Shell {
  <title>"New study"</title>
  <h1>"New study"</h1>
  <form
    class="card"
    on.submit={
      _ = await Server.studies.create(form)
      router.push("/")
    }
  >
    <Field label="Title" name="title" required/>
    <label>"Briefing for the panel" <textarea name="briefing"></textarea></label>
    <button class="primary">"Create study"</button>
  </form>
}
