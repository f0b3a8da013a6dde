// Where the lead chooses the panel.
import extra/data_table
import widgets/dialog
import widgets/toasts
import ../../share/consensus { Criteria, Group }
import ../../src/panel { Panelist, SeatStatus }
import ../../src/studies
import ./study_layout { StudyLayout }

view PanelScreen(id: Text) at "/studies/{id}/panel" in StudyLayout {
  live study = await Server.studies.overview(id)
  live panelists = await Server.panel.list(id)
  live criteria = @study.plan.criteria
  live columns = [
    data_table.column("name", "Name"),
    data_table.column("email", "Email"),
    data_table.column("membership", "Group", cell_class: "wrap", has_data: false),
    data_table.column("standing", "Status", width: 170),
    data_table.column("answered", "Answered in round {max(@study.round, 1)}"),
    data_table.actions_column("Actions", width: 220),
  ].filter(column => column.field != "membership" or not @criteria.groups.is_empty())
  live table = data_table.table(
    @panelists,
    panelist => panelist.id,
    @columns,
    default_sort: "name",
    is_paged: false,
  )

  <p class="muted">"Only you can see this list. Panelists aren't told who else is on the panel."</p>
  if not @criteria.groups.is_empty() {
    <GroupSizes groups={@criteria.groups} panelists={@panelists}/>
  }
  <data_table.Table table={@table} label="Panel" empty="Nobody has been invited yet.">
    view cell(panelist, field) {
      match field {
        "membership" => <GroupChoice id={id} panelist={panelist} criteria={@criteria}/>
        "standing" => <StatusLabel status={panelist.standing}/>
        "answered" => if panelist.asked == 0 {
          "–"
        } else {
          "{panelist.answered} of {panelist.asked}"
        }
        "actions" => <SeatButtons
          id={id}
          panelist={panelist}
          may_invite={@study.stage is not :finished}
        />
        else => "{@table.cell_text(panelist, field)}"
      }
    }
  </data_table.Table>
  if @study.stage is not :finished { <InviteForm id={id} groups={@criteria.groups}/> }
}

view GroupSizes(groups: List<Group>, panelists: List<Panelist>) {
  live seated = panelists.filter(panelist => panelist.standing is not :left)
  live ungrouped = @seated.count(panelist => panelist.group is none)

  <dl class="stats group-sizes">
    for group in groups {
      <div>
        <dt>{group.name}</dt>
        <dd>"{@seated.count(panelist => panelist.group == group.id)}"</dd>
      </div>
    }
    if @ungrouped > 0 {
      <div><dt>"No group"</dt><dd class="warning">"{@ungrouped}"</dd></div>
    }
  </dl>
}

view GroupChoice(id: Text, panelist: Panelist, criteria: Criteria) {
  live pending = Server.panel.move.pending.last_where(call => call.args.panelist_id == panelist.id)
  live chosen = if @pending is some(call) { some(call.args.group) } else { panelist.group }

  if panelist.may_move {
    <select
      class="group-choice"
      aria-label="Group of {panelist.name}"
      value={@chosen}
      on.change={if value is some(group) { Server.panel.move(id, panelist.id, group) }}
    >
      if @chosen is none { <option value="">"No group"</option> }
      for group in criteria.groups {
        <option value="{group.id}">{group.name}</option>
      }
    </select>
  } else {
    <span class="fixed-group">{criteria.group_name(panelist.group) else "No group"}</span>
  }
}

view StatusLabel(status: SeatStatus) {
  match status {
    :joined => <span class="status success">"On the panel"</span>
    :invited => <span class="status warning">"Hasn't signed up"</span>
    :locked_out => <span class="status danger">"Account closed"</span>
    :left => <span class="status">"Left"</span>
  }
}

view SeatButtons(id: Text, panelist: Panelist, may_invite: Bool) {
  action invite_again() {
    skip if running

    // A list is refused if they've left since this row was drawn.
    if panelist.standing is :left {
      await Server.panel.put_back(id, panelist.id)
    } else {
      await Server.panel.invite(id, "{panelist.name} <{panelist.email}>", panelist.group)
    }

    toasts.show("{panelist.name} has been invited again.", kind: :success)
  }

  action remove() {
    skip if running

    detail = "They'll lose access to this study. The ratings that they've given still count."
    if await dialog.confirm(
      "Remove {panelist.name}?",
      detail,
      accept: "Remove",
      is_destructive: true,
    ) {
      await Server.panel.remove(id, panelist.id)
    }
  }

  <span class="seat-buttons">
    if may_invite and panelist.standing is :invited | :left {
      <button
        class="small ghost"
        aria-label="Invite {panelist.name} again"
        on.click={invite_again()}
      >
        "Invite again"
      </button>
    }
    if panelist.standing is not :left {
      <button class="small ghost" aria-label="Remove {panelist.name}" on.click={remove()}>
        "Remove"
      </button>
    }
  </span>
}

view InviteForm(id: Text, groups: List<Group>) {
  <form
    class="card roomy"
    key={id}
    on.submit={
      await Server.panel.invite(id, form)
      form.reset()
    }
  >
    <label>
      "Experts to invite"
      <textarea name="lines" rows="3" placeholder="Ada Okafor, ada@example.org" required></textarea>
    </label>
    <p class="muted">
      "Put a name and an email address on each line. The name is only for your list. Anyone who is new here is mailed a link to choose a password."
    </p>
    if not groups.is_empty() {
      <label>
        "Their group"
        <select name="group" required>
          <option value="">"Choose a group"</option>
          for group in groups {
            <option value="{group.id}">{group.name}</option>
          }
        </select>
      </label>
      <p class="muted">"You can move someone until they first save an answer."</p>
    }
    <div><button class="primary">"Invite"</button></div>
  </form>
}
