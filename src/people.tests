import test_tabs
import server/scenarios { anonymous, checkpoint, start }
import ./account
import ./account_helpers { id_of, invited, mailed_code, signed_in }
import ./closing
import ./helpers { Trial, draft_trial, new_study, open_trial, seated }
import ./main { play }
import ./panel
import ./people
import ./reset
import ./results
import ./statements
import ./studies
import ../share/consensus { Tally }

test "an admin invites someone as a researcher, demotes them, and disables them"
    with scenarios, test_tabs {
  play(() => {
    (office, since) = (signed_in("admin").open_tab("/account"), checkpoint())
    office.click("People")
    office.type("Their name", "ann")
    office.type("Their email", "ann@example.com")
    office.type("Their role", "researcher")
    office.click("Invite")
    anonymous().send(Server.reset.set_password(mailed_code("ann", since), "a-password"))

    ann = signed_in("ann")
    expect ann.send(Server.account.may_lead())
    office.click("Make ann@example.com member")
    expect not ann.send(Server.account.may_lead())
    office.click("Disable ann@example.com")
    expect ann.send(Server.people.list()) fails e and e.kind is :signed_out
  })
}

test "a researcher can't list, invite or change accounts" with scenarios {
  play(() => {
    ((ann, _), (_, bo_id)) = (invited("ann", :researcher), invited("bo"))
    inviting = Server.people.invite("cy", "cy@example.com", :member)
    expect ann.send(inviting) fails e and e.kind is :forbidden
    expect ann.send(Server.people.list()) fails e and e.kind is :forbidden
    expect ann.send(Server.people.set_disabled(bo_id, true)) fails e and e.kind is :forbidden
    expect ann.send(Server.people.set_role(bo_id, :researcher)) fails e and e.kind is :forbidden
    expect ann.send(Server.people.withdraw(bo_id)) fails e and e.kind is :forbidden
  })
}

test "an admin can disable another, even the first, but not themselves" with scenarios {
  play(() => {
    ((ann, ann_id), first) = (invited("ann", :admin), signed_in("admin"))
    ann.send(Server.people.set_disabled(id_of(ann, "admin"), true))
    expect first.send(Server.people.list()) fails e and e.kind is :signed_out
    expect ann.send(Server.people.set_disabled(ann_id, true)) fails e and e.kind is :forbidden
  })
}

test "a demoted lead can't invite anyone, and a disabled one's round waits for her" with scenarios {
  play(() => {
    (admin, (lead, lead_id)) = (signed_in("admin"), invited("rae", :researcher))
    id = new_study(lead)
    lead.send(Server.statements.add(id, "Walk."))
    panel = ["bo", "cy", "di", "ed"].map(name => seated(lead, id, name))
    var trial = Trial { id, lead, panel }
    trial.open_round()
    trial.leave([3])

    admin.send(Server.people.set_role(lead_id, :member))
    expect lead.send(Server.panel.invite(id, "zed@example.com")) fails e and e.kind is :forbidden
    expect trial.put_back("ed") fails e and e.kind is :forbidden
    trial.next_round()

    admin.send(Server.people.set_disabled(lead_id, true))
    trial.answer(0, 1, 8)
    expect trial.close_round() fails e and e.kind is :signed_out
    expect admin.send(Server.closing.close(id, 2)) fails e and e.kind is :not_found

    admin.send(Server.people.set_disabled(lead_id, false))
    trial.lead = signed_in("rae")
    trial.close_round()
    expect trial.finding(1).round == 2 and trial.finding(1).tally == Tally { agree: 1 }
  })
}

const still_seated = "Someone who is on a panel can't be made an admin, since they could then find out who gave a rating."

test "a panelist can't be made an admin until they've left, even once the study has finished"
    with scenarios, test_tabs {
  play(() => {
    trial = open_trial(["Walk."])
    trial.rate(1, [2, 8, 8])
    trial.close_round()
    trial.finish()
    (bo, before) = (trial.panel[0], trial.lead.send(Server.results.history(trial.id, 1)))

    office = trial.lead.open_tab("/people")
    office.click("Make bo@example.com researcher")
    office.click("Make bo@example.com admin")
    expect office.is_visible(still_seated)
    expect bo.send(Server.account.may_lead()) and not bo.send(Server.account.is_admin())

    trial.leave([0])
    office.click("Make bo@example.com admin")
    expect bo.send(Server.account.is_admin())
    expect trial.lead.send(Server.results.history(trial.id, 1)) == before
  })
}

test "a panelist who has no password yet can't be invited as an admin, and keeps their link"
    with scenarios, test_tabs {
  play(() => {
    (trial, first) = (draft_trial(["Walk."], panel_size: 0), checkpoint())
    trial.lead.send(Server.panel.invite(trial.id, "bo@example.com"))
    code = mailed_code("bo", first)

    office = trial.lead.open_tab("/people")
    office.type("Their name", "Bo")
    office.type("Their email", each("bo@example.com", "BO@example.com"))
    office.type("Their role", "admin")
    office.click("Invite")
    expect office.is_visible(still_seated)

    anonymous().send(Server.reset.set_password(code, "a-password"))
    bo = signed_in("bo")
    expect not bo.send(Server.account.is_admin()) and bo.send(Server.studies.mine()).size == 1
  })
}

test "the server's settings don't make a panelist an admin" with scenarios {
  play(() => {
    trial = draft_trial(["Walk."], panel_size: 1)
    trial.lead.send(Server.panel.invite(trial.id, "cy@example.com"))
    start(["ADMIN_EMAIL={each("bo", "cy")}@example.com", "ADMIN_PASSWORD=a-password"])
    admins = trial.lead.send(Server.people.list()).filter(it => it.role is :admin)
    expect admins.map(it => it.email) == ["admin@example.com"]
  })
}
