import tasks
import test_tabs { css }
import server/scenarios { anonymous, checkpoint, wait }
import ./account
import ./account_helpers { invited, joined, mail_counts, mailed_code, signed_in }
import ./helpers { draft_trial, has_left, new_study, open_trial, seated }
import ./main { play }
import ./people
import ./reset
import ./rounds
import ./studies

with scenarios

test "the lead invites a newcomer and a member, and removes one" with test_tabs {
  play(() => {
    (lead, cy) = (signed_in("admin"), joined("cy"))
    id = new_study(lead)
    tab = lead.open_tab("/studies/{id}/panel")
    tab.type("Experts to invite", "Cy Tan, CY@example.com\n\nBo Lind <bo@example.com>")
    tab.click("Invite")
    expect tab.texts(css("tbody .status")) == ["Hasn't signed up", "On the panel"]
    expect cy.open_tab("/").is_visible("Falls")

    tab.click("Remove Cy Tan")
    tab.click(css("dialog button", text: "Remove"))
    expect tab.texts(css("tbody .status")) == ["Hasn't signed up", "Left"]
    expect cy.send(Server.studies.overview(id)) fails e and e.kind is :not_found
    expect cy.send(Server.studies.mine()).is_empty()

    tab.click("Invite Cy Tan again")
    expect cy.send(Server.studies.overview(id)).lead == "Admin"
  })
}

test "inviting a newcomer again sends a new link, and keeps their one seat" {
  play(() => {
    lead = signed_in("admin")
    (id, since) = (new_study(lead), checkpoint())
    lead.send(Server.panel.invite(id, "bo@example.com"))
    _ = mailed_code("bo", since)
    _ = seated(lead, id, "bo")
    expect lead.send(Server.panel.list(id)).map(it => it.standing) == [SeatStatus.joined]
  })
}

test "an address whose invitation was withdrawn has one seat when it's invited again"
    with test_tabs {
  play(() => {
    lead = signed_in("admin")
    id = new_study(lead)
    lead.send(Server.panel.invite(id, "z@example.com"))
    wait(1m)
    lead.open_tab("/people").click("Delete z@example.com")

    (tab, since) = (lead.open_tab("/studies/{id}/panel"), checkpoint())
    expect tab.texts(css("tbody .status")) == ["Account closed"]
    expect lead.send(Server.rounds.next(id)).panel_size == 1
    tab.type("Experts to invite", "Z@example.com")
    tab.click("Invite")
    expect tab.texts(css("tbody .status")) == ["Hasn't signed up"]
    expect lead.send(Server.rounds.next(id)).panel_size == 1

    anonymous().send(Server.reset.set_password(mailed_code("Z", since), "a-password"))
    home = signed_in("z").open_tab("/")
    home.click(css(".study-card"))
    expect home.address() == "/studies/{id}" and home.is_visible("Leave this panel")
  })
}

test "someone who was invited by their address alone can be invited again" with test_tabs {
  play(() => {
    lead = signed_in("admin")
    (id, first) = (new_study(lead), checkpoint())
    lead.send(Server.panel.invite(id, "bo@example.com"))
    first_code = mailed_code("bo", first)

    (tab, second) = (lead.open_tab("/studies/{id}/panel"), checkpoint())
    tab.click("Invite bo@example.com again")
    expect tab.is_visible("bo@example.com has been invited again.")
    expect mailed_code("bo", second) != first_code
  })
}

test "a line that's pasted with no-break spaces is read like any other" {
  play(() => {
    lead = signed_in("admin")
    id = new_study(lead)
    lead.send(Server.panel.invite(id, "Bo Lind\u{a0}bo@example.com\u{a0}"))
    expect lead.send(Server.panel.list(id)).map(it => (it.name, it.email))
      == [("Bo Lind", "bo@example.com")]
  })
}

test "a list that has a mistake invites nobody" {
  play(() => {
    (lead, _) = invited("ann", :researcher)
    id = new_study(lead)
    (line, refusal) = each(
      ("Cy Tan", "“Cy Tan” isn't a name and one email address."),
      ("Me, Ann@example.com", "You can't be on the panel of a study that you lead."),
    )

    expect lead.send(Server.panel.invite(id, "bo@example.com\n{line}")) fails e
      and e.message == refusal
    expect lead.send(Server.panel.list(id)).is_empty()
  })
}

test "a list that has an admin's address is refused whole" {
  play(() => {
    ((lead, _), admin) = (invited("ann", :researcher), signed_in("admin"))
    (id, since) = (new_study(lead), checkpoint())
    expect lead.send(Server.panel.invite(id, "bo@example.com\nADMIN@EXAMPLE.COM")) fails e
      and e.message
        == "ADMIN@EXAMPLE.COM is an admin's address. An admin can't be on a panel, since they could find out who gave a rating."

    wait(1m)
    expect lead.send(Server.panel.list(id)).is_empty() and since.outgoing_calls("MAIL").is_empty()
    expect admin.send(Server.people.list()).map(it => it.email).sorted()
      == ["admin@example.com", "ann@example.com"]

    expect seated(lead, id, "bo").send(Server.studies.mine()).map(it => it.study.id) == [id]
  })
}

test "an admin isn't seated even if they're disabled, have no password yet or lead the study" {
  play(() => {
    admin = signed_in("admin")
    admin.send(Server.people.set_disabled(invited("cy", :admin).1, true))
    admin.send(Server.people.invite("Di", "di@example.com", :admin))
    (id, address) = (new_study(admin), "{each("cy", "di", "Admin")}@example.com")
    expect admin.send(Server.panel.invite(id, address)) fails e
      and e.message.starts_with("{address} is an admin's address.")
  })
}

test "of an invitation and a promotion that race, just one is accepted" {
  play(() => {
    (admin, (bo, bo_id)) = (signed_in("admin"), invited("bo"))
    racing = [
      Server.panel.invite(new_study(admin), "bo@example.com"),
      Server.people.set_role(bo_id, :admin),
    ]
    statuses =
      simulate(only: [], () => tasks.map_index(2, i => admin.post_call(racing[i]).status()))
    expect statuses.sorted() == [200, 400]
    expect bo.send(Server.account.is_admin()) == bo.send(Server.studies.mine()).is_empty()
  })
}

test "a panelist can't see the panel, but can leave it" with test_tabs {
  play(() => {
    lead = signed_in("admin")
    id = new_study(lead)
    tab = seated(lead, id, "bo").open_tab("/studies/{id}/panel")
    expect tab.is_visible("Only the study's lead can do that.")
    tab.visit("/studies/{id}")
    tab.click("Leave this panel")
    tab.click("Leave")
    expect tab.address() == "/" and not tab.is_visible("Falls")
    expect lead.send(Server.panel.list(id))[0].standing is :left
  })
}

test "a list that has someone who left is refused whole, and only their own button puts them back"
    with test_tabs {
  play(() => {
    trial = draft_trial(["Walk."])
    (lead, id) = (trial.lead, trial.id)
    if each("left", "removed") == "left" { trial.leave([0]) } else { trial.remove("bo") }

    wait(1m)
    (tab, since, before) =
      (trial.lead_tab("/panel"), checkpoint(), lead.send(Server.panel.list(id)))
    tab.type("Experts to invite", "cy@example.com\nBO@example.com\ndi@example.com\ned@example.com")
    tab.click("Invite")
    expect tab.is_visible(has_left("BO@example.com"))
    wait(1m)
    expect lead.send(Server.panel.list(id)) == before and since.outgoing_calls("MAIL").is_empty()
    expect lead.send(Server.people.list()).all(it => it.email != "ed@example.com")

    tab.type("Experts to invite", "cy@example.com\ndi@example.com\ned@example.com")
    tab.click("Invite")
    expect tab.texts(css("tbody .status"))
      == ["Left", "On the panel", "On the panel", "Hasn't signed up"]
    expect mail_counts(since, ["bo"]) == [0]

    tab.click("Invite bo again")
    expect tab.texts(css("tbody .status"))[0] == "On the panel"
    expect mail_counts(since, ["bo"]) == [1]
      and trial.panel[0].send(Server.studies.mine()).size == 1
  })
}

test "nobody is put back once the study has finished" {
  play(() => {
    trial = open_trial(["Walk."])
    trial.leave([0])
    trial.close_round()
    trial.finish()
    expect trial.put_back("bo") fails e and e.message == "This study has finished."
  })
}

test "an old screen's offer of a new link doesn't put back someone who has since left"
    with test_tabs {
  play(() => {
    (trial, since) = (draft_trial(["Walk."], panel_size: 0), checkpoint())
    trial.lead.send(Server.panel.invite(trial.id, "bo@example.com"))
    code = mailed_code("bo", since)
    tab = trial.lead_tab("/panel")
    tab.set_network(:late_request(5s))
    tab.click("Invite bo@example.com again")
    anonymous().send(Server.reset.set_password(code, "a-password"))
    signed_in("bo").send(Server.panel.leave(trial.id))
    tab.set_network(:ok)
    wait(1m)
    expect trial.lead.send(Server.panel.list(trial.id))[0].standing is :left
  })
}

test "a full panel's list names its leaver and not the limit, which putting them back keeps to" {
  play(() => {
    trial = draft_trial(["Walk."], panel_size: 0)
    (lead, id) = (trial.lead, trial.id)
    lines = List.filled_by(100, i => "expert{i}@example.com").join("\n")
    lead.send(Server.panel.invite(id, lines))
    trial.remove("expert7")
    expect lead.send(Server.panel.invite(id, "{lines}\nzed@example.com")) fails e
      and e.message == has_left("expert7@example.com")
    lead.send(Server.panel.invite(id, "zed@example.com"))
    expect trial.put_back("expert7") fails e and e.message == "A panel can have up to 100 people."
  })
}

test "a panel can't grow past a hundred" {
  play(() => {
    lead = signed_in("admin")
    id = new_study(lead)
    lead.send(Server.panel.invite(id, List.filled_by(100, i => "expert{i}@example.com").join("\n")))
    expect lead.send(Server.panel.invite(id, "zed@example.com")) fails e
      and e.message == "A panel can have up to 100 people."
  })
}

test "an address that a list has twice is counted once" {
  play(() => {
    lead = signed_in("admin")
    (id, lines) = (new_study(lead), List.filled_by(100, i => "expert{i}@example.com").join("\n"))
    lead.send(Server.panel.invite(id, "{lines}\nEXPERT7@example.com"))
    expect lead.send(Server.rounds.next(id)).panel_size == 100
  })
}
