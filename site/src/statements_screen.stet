// Where the lead writes and orders the statements, and rewords those that are stuck.
import calls
import editing { Draft }
import icons { Icon }
import extra/sortable { Sortable }
import widgets/dialog
import ../../src/statements { Item, Listed }
import ../../src/studies
import ./study_layout { StudyLayout }
import ./verdict { SplitBar, VerdictBadges }

view StatementsScreen(id: Text) at "/studies/{id}/statements" in StudyLayout {
  live study = await Server.studies.overview(id)
  live items = await Server.statements.list(id)

  if @items.is_empty() {
    <p class="empty">
      "There are no statements yet. Write the recommendations that the panel will rate."
    </p>
  } else if @study.stage is :draft {
    <div><SortableStatements id={id} items={@items}/></div>
  } else {
    if @study.stage is :rating {
      <p class="alert">"Statements can't change while a round is open."</p>
    }
    <ul class="list">
      for listed in @items key listed.item.id {
        <li><StatementRow id={id} listed={listed}/></li>
      }
    </ul>
  }
  if @study.stage is :draft | :reviewing { <AddStatements id={id}/> }
}

view SortableStatements(id: Text, items: List<Listed>) {
  // A row stays where it was dropped while that's being saved.
  live shown = if Server.statements.move.pending.last() is some(call) {
    moved(items, call.args.statement_id, call.args.before)
  } else {
    copy items
  }

  <Sortable
    items={@shown}
    id={listed => listed.item.id}
    name={listed => listed.item.wording}
    label="Statements"
    by_handle_only={true}
    on.move={Server.statements.move(id, value.id, value.before)}
  >
    view row(listed) {
      <StatementRow id={id} listed={listed}/>
    }
  </Sortable>
}

fn moved(items: [Listed], moved_id: Str, before: Text?) -> List<Listed> {
  var order = items.filter(listed => listed.item.id != moved_id)
  if items.first_where(listed => listed.item.id == moved_id) is some(listed) {
    order.insert(order.find_where(other => other.item.id == before) else order.size, listed)
  }

  order
}

view StatementRow(id: Text, listed: Listed) {
  live verb = if listed.latest is none { "Edit" } else { "Reword" }
  var is_editing = false

  <div class="statement">
    <span class="ordinal">"{listed.number}"</span>
    if @is_editing and listed.may_edit {
      <WordingEditor id={id} item={listed.item} on.close={@is_editing = false}/>
    } else {
      <div class="stack">
        <p class="wording">{listed.item.wording}</p>
        <LastFinding id={id} listed={listed}/>
      </div>
      if listed.may_ask_again { <AskAgain id={id} listed={listed}/> }
      if listed.may_edit {
        <button
          class="small"
          aria-label="{@verb} statement {listed.number}"
          on.click={@is_editing = true}
        >
          <Icon name={icons.pencil}/>
          {@verb}
        </button>
      }
      if listed.may_remove {
        <RemoveButton id={id} item={listed.item} number={listed.number}/>
      }
    }
  </div>
}

view LastFinding(id: Text, listed: Listed) {
  if listed.latest is some(finding) {
    <p class="row">
      <VerdictBadges finding={finding}/>
      <SplitBar tally={finding.tally}/>
      <a href="/studies/{id}/results/{listed.number}">"Reasons in round {finding.round}"</a>
      if finding.wording != listed.item.wording {
        <span class="badge primary">"Reworded since"</span>
      }
    </p>
  }
}

view AskAgain(id: Text, listed: Listed) {
  live pending =
    Server.statements.ask_again.pending.last_where(call => call.args.statement_id == listed.item.id)

  <label>
    <input
      type="checkbox"
      aria-label="Ask statement {listed.number} again"
      checked={@pending?.args.is_wanted else listed.is_asked_again}
      on.change={Server.statements.ask_again(id, listed.item.id, checked)}
    />
    "Ask again"
  </label>
}

view RemoveButton(id: Text, item: Item, number: Int) {
  live decision = calls.deciding_on(item)

  action remove() {
    skip if running

    if await dialog.confirm(
      "Remove this statement?",
      item.wording,
      accept: "Remove",
      is_destructive: true,
    ) {
      await Server.statements.remove(id, @decision.seen)
    }
  }

  <button class="small ghost" aria-label="Remove statement {number}" on.click={remove()}>
    "Remove"
  </button>
}

view WordingEditor(id: Text, item: Item, on.close) {
  var draft = Draft.of(item.wording)

  <form
    edits={edit @draft}
    key={item.id}
    on.submit={
      await Server.statements.reword(id, item.id, form)
      on.close()
    }
  >
    <div><textarea aria-label="Wording" value={edit @draft} required autofocus></textarea></div>
    <div class="row">
      <button class="primary">"Save wording"</button>
      <button type="button" on.click={on.close()}>"Cancel"</button>
    </div>
  </form>
}

view AddStatements(id: Text) {
  <form
    class="card roomy"
    key={id}
    on.submit={
      await Server.statements.add(id, form)
      form.reset()
    }
  >
    <label>
      "New statements"
      <textarea
        name="lines"
        rows="3"
        placeholder="Type or paste them, one on each line"
        required
      ></textarea>
    </label>
    <div><button><Icon name={icons.plus}/>"Add statements"</button></div>
  </form>
}
