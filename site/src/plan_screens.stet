// The forms that start a study and change its plan.
import editing { Draft }
import router
import widgets/dialog
import widgets/toasts
import ../../src/studies { Overview, Plan }
import ./group_fields { FixedGroups, GroupFields }
import ./layout { Field, Shell }
import ./study_layout { StudyLayout }

view NewStudy() at "/new" in Shell {
  var draft = Draft<Plan>.blank()

  <title>"New study"</title>
  <h1>"New study"</h1>
  <form
    class="card roomy"
    edits={edit @draft}
    key={1}
    on.submit={
      id = await Server.studies.create(form)
      router.push("/studies/{id}")
    }
  >
    <PlanFields plan={edit @draft}/>
    <div><button class="primary">"Create study"</button></div>
  </form>
}

view Settings(id: Text) at "/studies/{id}/settings" in StudyLayout {
  live study = await Server.studies.overview(id)
  live plan = await Server.studies.plan(id)
  var draft = Draft.of(@plan)

  <form
    class="card roomy"
    edits={edit @draft}
    key={id}
    on.submit={
      await Server.studies.revise(id, form)
      toasts.show("Saved.", kind: :success)
    }
  >
    <PlanFields plan={edit @draft} study={@study}/>
    <div><button class="primary">"Save"</button></div>
  </form>
  if @study.stage is :draft { <DeleteButton id={id}/> }
}

view DeleteButton(id: Text) {
  action delete() {
    skip if running

    detail = "Its statements and its list of panelists will go too."
    if await dialog.confirm("Delete this study?", detail, accept: "Delete", is_destructive: true) {
      await Server.studies.delete(id)
      router.push("/")
    }
  }

  <p><button class="ghost small" on.click={delete()}>"Delete this study"</button></p>
}

// `study` is none until it has been created.
view PlanFields(edit plan: Draft<Plan>, study: Overview? = none) {
  live has_started = study is some(saved) and saved.stage is not :draft

  <Field label="Title" value={edit @plan.title} required/>
  if study is some(saved) and saved.stage is :rating | :finished {
    <FixedBriefing plan={edit @plan} study={saved}/>
  } else {
    <label>
      "Briefing for the panel"
      <textarea
        rows="5"
        placeholder="What the recommendations are for, and what to keep in mind when rating them"
        value={edit @plan.briefing}
      ></textarea>
    </label>
  }
  <div class="columns">
    <Field
      label="Agreement threshold (%)"
      inputmode="numeric"
      disabled={@has_started}
      value={edit @plan.criteria.threshold}
    />
    <Field
      label="Fewest ratings"
      inputmode="numeric"
      disabled={@has_started}
      value={edit @plan.criteria.quorum}
    />
  </div>
  <p class="muted">
    "A statement is settled when it has at least the fewest ratings, and the threshold's share of them agree or disagree. Both numbers are fixed once the first round opens."
  </p>
  if study is some(saved) and @has_started {
    <FixedGroups criteria={edit @plan.criteria} saved={saved.plan.criteria.groups}/>
  } else {
    <GroupFields criteria={edit @plan.criteria}/>
  }
}

view FixedBriefing(edit plan: Draft<Plan>, study: Overview) {
  <label>
    "Briefing for the panel"
    <textarea rows="5" value={study.plan.briefing} disabled></textarea>
  </label>
  <p class="muted">
    if study.stage is :finished {
      "The briefing is fixed, since the study has finished."
    } else {
      "The briefing is fixed until round {study.round} closes, so that everyone rates under the same one."
    }
  </p>

  // What was typed before it became fixed is still in the form, and would have every save refused.
  if @plan.briefing.text() != study.plan.briefing {
    <div class="alert warning unsaved-briefing">
      <div class="stack">
        <strong>"Your change to the briefing can't be saved now."</strong>
        <p class="written">{@plan.briefing.text()}</p>
        <div>
          <button type="button" on.click={@plan.briefing.set(study.plan.briefing)}>
            "Discard that change"
          </button>
        </div>
      </div>
    </div>
  }
}
