// Where the lead writes and orders the statements.
import calls
import editing { Draft }
import icons { Icon }
import extra/sortable { Sortable }
import widgets/dialog
import ../../src/statements { Item }
import ../../src/studies
import ./study_layout { StudyLayout }

view StatementsScreen(id: Text) at "/studies/{id}/statements" in StudyLayout {
  live study = await Server.studies.overview(id)
  live items = await Server.statements.list(id)
  live may_edit = @study.stage is :draft | :reviewing

  if @items.is_empty() {
    <p class="empty">
      "There are no statements yet. Write the recommendations that the panel will rate."
    </p>
  } else if @study.stage is :draft {
    <SortableStatements id={id} items={@items}/>
  } else {
    if @study.stage is :rating {
      <p class="alert">"Statements can't change while a round is open."</p>
    }
    <ul class="list">
      for i, item in @items {
        <li><StatementRow id={id} item={item} number={i + 1} may_edit={@may_edit}/></li>
      }
    </ul>
  }
  if @may_edit { <AddStatements id={id}/> }
}

view SortableStatements(id: Text, items: List<Item>) {
  // A row stays where it was dropped while that's being saved.
  live shown = if Server.statements.move.pending.last() is some(call) {
    moved(items, call.args.statement_id, call.args.before)
  } else {
    copy items
  }

  <Sortable
    items={@shown}
    id={item => item.id}
    name={item => item.wording}
    label="Statements"
    by_handle_only={true}
    on.move={Server.statements.move(id, value.id, value.before)}
  >
    view row(item) {
      <StatementRow id={id} item={item} number={(@shown.find(item) else 0) + 1} may_edit={true}/>
    }
  </Sortable>
}

fn moved(items: [Item], moved_id: Str, before: Text?) -> List<Item> {
  var order = items.filter(item => item.id != moved_id)
  if items.first_where(item => item.id == moved_id) is some(item) {
    order.insert(order.find_where(other => other.id == before) else order.size, item)
  }

  order
}

view StatementRow(id: Text, item: Item, number: Int, may_edit: Bool) {
  live decision = calls.deciding_on(item)
  var is_editing = false

  <div class="statement">
    <span class="ordinal">"{number}"</span>
    if not may_edit {
      <div><p class="wording">{item.wording}</p></div>
    } else if @is_editing {
      <WordingEditor id={id} item={item} on.close={@is_editing = false}/>
    } else {
      <div><p class="wording">{item.wording}</p></div>
      <button class="small" aria-label="Edit statement {number}" on.click={@is_editing = true}>
        <Icon name={icons.pencil}/>"Edit"
      </button>
      <button
        class="small ghost"
        aria-label="Remove statement {number}"
        on.click={
          if await dialog.confirm(
            "Remove this statement?",
            item.wording,
            accept: "Remove",
            is_destructive: true,
          ) {
            await Server.statements.remove(id, @decision.seen)
          }
        }
      >
        "Remove"
      </button>
    }
  </div>
}

view WordingEditor(id: Text, item: Item, on.close) {
  var draft = Draft.of(item.wording)

  <form
    edits={edit @draft}
    key={item.id}
    on.submit={
      await Server.statements.reword(id, item.id, form)
      on.close()
    }
  >
    <div><textarea aria-label="Wording" value={edit @draft} required autofocus></textarea></div>
    <div class="row">
      <button class="primary">"Save wording"</button>
      <button type="button" on.click={on.close()}>"Cancel"</button>
    </div>
  </form>
}

view AddStatements(id: Text) {
  <form
    class="card"
    key={id}
    on.submit={
      await Server.statements.add(id, form)
      form.reset()
    }
  >
    <label>
      "New statements"
      <textarea
        name="lines"
        rows="3"
        placeholder="Type or paste them, one on each line"
        required
      ></textarea>
    </label>
    <footer><button><Icon name={icons.plus}/>"Add statements"</button></footer>
  </form>
}
