// The card on which the lead opens the next round, or finishes the study.
import calls
import time
import widgets/dialog
import ../../src/rounds { Agenda }
import ./layout { Field }

pub view NextRound(id: Text) {
  live next = Server.rounds.next(id)

  if @next is some(next) {
    round = next.agenda.round
    <div class="card stack next-step">
      if next.obstacle is none {
        <Ready id={id} next={next}/>
      } else if round == 1 {
        <SetUp id={id} next={next}/>
      } else {
        <h2>"There's no round {round} to open"</h2>
        <p>{next.obstacle else ""}</p>
        if next.agenda.items.is_empty() {
          <p>
            <a href="/studies/{id}/statements">"Add a statement, or ask a flagged one again"</a>
          </p>
        }
      }
      if round > 1 { <FinishButton id={id} round={round - 1}/> }
    </div>
  }
}

view SetUp(id: Text, next: rounds.NextRound) {
  live criteria = next.agenda.criteria
  live where_needed = if @criteria.groups.is_empty() { "" } else { " in each group" }

  <h2>"Get ready for round 1"</h2>
  <ol class="set-up">
    <li>
      <a href="/studies/{id}/statements">"Write the statements."</a>
      " You have {next.agenda.items.size} so far."
    </li>
    <li>
      <a href="/studies/{id}/panel">"Invite the panel."</a>
      " It has {next.panel_size} so far, and needs at least {@criteria.quorum}{@where_needed}."
    </li>
    <li>"Come back here to open the round."</li>
  </ol>
  if not @criteria.groups.is_empty() and next.obstacle is some(missing) {
    <p class="alert">{missing}</p>
  }
}

view Ready(id: Text, next: rounds.NextRound) {
  <h2>"Next: round {next.agenda.round}"</h2>
  <p>
    "It will put "
    <a href="/studies/{id}/statements">
      {next.agenda.items.size.with_noun("statement", "statements")}
    </a>
    " to "
    <a href="/studies/{id}/panel">{next.panel_size.with_noun("panelist", "panelists")}</a>
    "."
  </p>
  if next.agenda.round > 1 {
    <p class="muted">
      "Before you open it, you can reword the statements that are stuck, add new ones, or ask a flagged one again."
    </p>
  }
  <OpenForm id={id} agenda={next.agenda}/>
}

view OpenForm(id: Text, agenda: Agenda) {
  live decision = calls.deciding_on(agenda)

  action open(due: time.Date?, note: rounds.Note) {
    skip if running

    groups = if agenda.criteria.groups.is_empty() { "" } else { "the groups and " }
    detail: Text = if agenda.round == 1 {
      "This fixes {groups}the threshold at {agenda.criteria.threshold}% for the whole study. The panel will be mailed, and the statements and the briefing can't change until you close the round."
    } else {
      "The panel will be mailed, and the statements and the briefing can't change until you close it."
    }

    if await dialog.confirm("Open round {agenda.round}?", detail, accept: "Open it") {
      await Server.rounds.open(id, @decision.seen, due, note)
    }
  }

  <form key={agenda.round} on.submit={open(form)}>
    <div class="columns">
      <Field label="Ask for answers by (optional)" name="due" type="date"/>
      <div class="wide">
        <label>"Note to the panel (optional)" <textarea name="note" rows="1"></textarea></label>
      </div>
    </div>
    <div><button class="primary">"Open round {agenda.round}"</button></div>
  </form>
}

view FinishButton(id: Text, round: Int) {
  action finish(last_round: Int) {
    skip if running

    detail = "There will be no more rounds, and statements that are open will stay so. This can't be undone."
    if await dialog.confirm("Finish this study?", detail, accept: "Finish", is_destructive: true) {
      await Server.rounds.finish(id, last_round)
    }
  }

  <div class="row finish">
    <span class="muted">"No need for another round?"</span>
    <button on.click={finish(round)}>"Finish the study"</button>
  </div>
}
