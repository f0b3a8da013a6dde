// The forms that start a study and change its plan.
import editing { Draft }
import router
import widgets/dialog
import widgets/toasts
import ../../src/studies { Plan }
import ./layout { Field, Shell }
import ./study_layout { StudyLayout }

view NewStudy() at "/new" in Shell {
  var draft = Draft<Plan>.blank()

  <title>"New study"</title>
  <h1>"New study"</h1>
  <form
    class="card roomy"
    edits={edit @draft}
    key={1}
    on.submit={
      id = await Server.studies.create(form)
      router.push("/studies/{id}")
    }
  >
    <PlanFields plan={edit @draft}/>
    <div><button class="primary">"Create study"</button></div>
  </form>
}

view Settings(id: Text) at "/studies/{id}/settings" in StudyLayout {
  live study = await Server.studies.overview(id)
  live plan = await Server.studies.plan(id)
  var draft = Draft.of(@plan)

  <form
    class="card roomy"
    edits={edit @draft}
    key={id}
    on.submit={
      await Server.studies.revise(id, form)
      toasts.show("Saved.", kind: :success)
    }
  >
    <PlanFields plan={edit @draft} has_started={@study.stage is not :draft}/>
    <div><button class="primary">"Save"</button></div>
  </form>
  if @study.stage is :draft { <DeleteButton id={id}/> }
}

view DeleteButton(id: Text) {
  action delete() {
    skip if running

    detail = "Its statements and its list of panelists will go too."
    if await dialog.confirm("Delete this study?", detail, accept: "Delete", is_destructive: true) {
      await Server.studies.delete(id)
      router.push("/")
    }
  }

  <p><button class="ghost small" on.click={delete()}>"Delete this study"</button></p>
}

view PlanFields(edit plan: Draft<Plan>, has_started: Bool = false) {
  <Field label="Title" value={edit @plan.title} required/>
  <label>
    "Briefing for the panel"
    <textarea
      rows="5"
      placeholder="What the recommendations are for, and what to keep in mind when rating them"
      value={edit @plan.briefing}
    ></textarea>
  </label>
  <div class="columns">
    <Field
      label="Agreement threshold (%)"
      inputmode="numeric"
      disabled={has_started}
      value={edit @plan.criteria.threshold}
    />
    <Field
      label="Fewest ratings"
      inputmode="numeric"
      disabled={has_started}
      value={edit @plan.criteria.quorum}
    />
  </div>
  <p class="muted">
    "A statement is settled when it has at least the fewest ratings, and the threshold's share of them agree or disagree. Both numbers are fixed once the first round opens."
  </p>
}
