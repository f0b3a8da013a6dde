// The frame around a study's screens.
import router
import ../../src/studies { Overview }
import ./layout { Shell }

pub view StudyLayout(id: Text, children: view()) at "/studies/{id}" in Shell {
  live study = await Server.studies.overview(id)
  live section: Text = router.segments().get(2) else ""

  <title>{@study.plan.title}</title>
  <div class="study-header">
    <h1>{@study.plan.title}</h1>
    <p class="row muted">
      <StageBadge study={@study}/>
      "Led by {@study.lead}"
      if @study.my_group is some(name) { <strong class="my-group">"Your group: {name}"</strong> }
    </p>
    <nav class="sections" aria-label="This study">
      <a href="/studies/{id}" aria-current={if @section == "" { "page" }}>
        "Overview"
      </a>
      <SectionLink id={id} path="results" label="Results" current={@section}/>
      if @study.is_lead {
        <SectionLink id={id} path="statements" label="Statements" current={@section}/>
        <SectionLink id={id} path="panel" label="Panel" current={@section}/>
        <SectionLink id={id} path="report" label="Report" current={@section}/>
        <SectionLink id={id} path="settings" label="Settings" current={@section}/>
      }
    </nav>
  </div>
  children()
}

view SectionLink(id: Str, path: Str, label: Str, current: Str) {
  <a href="/studies/{id}/{path}" aria-current={if path == current { "page" }}>
    {label}
  </a>
}

pub view StageBadge(study: Overview) {
  match study.stage {
    :draft => <span class="badge">"Not started"</span>
    :rating => <span class="badge primary">"Round {study.round} is open"</span>
    :reviewing => <span class="badge">"Round {study.round} has closed"</span>
    :finished => <span class="badge">
      "Finished after {study.round.with_noun("round", "rounds")}"
    </span>
  }
}
