// Where the lead chooses the panel.
import extra/data_table
import widgets/dialog
import widgets/toasts
import ../../src/panel { Panelist, Standing }
import ../../src/studies
import ./study_layout { StudyLayout }

view PanelScreen(id: Text) at "/studies/{id}/panel" in StudyLayout {
  live study = await Server.studies.overview(id)
  live panelists = await Server.panel.list(id)
  live columns = [
    data_table.column("name", "Name"),
    data_table.column("email", "Email"),
    data_table.column("standing", "Status"),
    data_table.column("answered", "Answered in round {max(@study.round, 1)}"),
    data_table.actions_column("Actions", width: 220),
  ]
  live table = data_table.table(
    @panelists,
    panelist => panelist.id,
    @columns,
    default_sort: "name",
    is_paged: false,
  )

  <p class="muted">"Only you can see this list. Panelists aren't told who else is on the panel."</p>
  <data_table.Table table={@table} label="Panel" empty="Nobody has been invited yet.">
    view cell(panelist, field) {
      match field {
        "standing" => <StandingLabel standing={panelist.standing}/>
        "answered" => if panelist.asked == 0 {
          "–"
        } else {
          "{panelist.answered} of {panelist.asked}"
        }
        "actions" => <SeatButtons
          id={id}
          panelist={panelist}
          may_invite={@study.stage is not :finished}
        />
        else => "{@table.cell_text(panelist, field)}"
      }
    }
  </data_table.Table>
  if @study.stage is not :finished { <InviteForm id={id}/> }
}

view StandingLabel(standing: Standing) {
  match standing {
    :joined => <span class="status success">"On the panel"</span>
    :invited => <span class="status warning">"Hasn't signed up"</span>
    :locked_out => <span class="status danger">"Account closed"</span>
    :left => <span class="status">"Left"</span>
  }
}

view SeatButtons(id: Text, panelist: Panelist, may_invite: Bool) {
  action invite_again() {
    skip if running

    await Server.panel.invite(id, "{panelist.name} <{panelist.email}>")
    toasts.show("{panelist.name} has been invited again.", kind: :success)
  }

  action remove() {
    skip if running

    detail = "They'll lose access to this study. The ratings that they've given still count."
    if await dialog.confirm(
      "Remove {panelist.name}?",
      detail,
      accept: "Remove",
      is_destructive: true,
    ) {
      await Server.panel.remove(id, panelist.id)
    }
  }

  <span class="seat-buttons">
    if may_invite and panelist.standing is :invited | :left {
      <button
        class="small ghost"
        aria-label="Invite {panelist.name} again"
        on.click={invite_again()}
      >
        "Invite again"
      </button>
    }
    if panelist.standing is not :left {
      <button class="small ghost" aria-label="Remove {panelist.name}" on.click={remove()}>
        "Remove"
      </button>
    }
  </span>
}

view InviteForm(id: Text) {
  <form
    class="card roomy"
    key={id}
    on.submit={
      await Server.panel.invite(id, form)
      form.reset()
    }
  >
    <label>
      "Experts to invite"
      <textarea name="lines" rows="3" placeholder="Ada Okafor, ada@example.org" required></textarea>
    </label>
    <p class="muted">
      "Put a name and an email address on each line. Anyone who is new here is mailed a link to choose a password."
    </p>
    <div><button class="primary">"Invite"</button></div>
  </form>
}
