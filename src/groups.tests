import calls { Seen }
import test_tabs { css }
import server/scenarios { becomes_true, checkpoint, wait }
import ../share/consensus { Tally }
import ./account_helpers { signed_in }
import ./helpers {
  Trial, clinicians, draft_trial, grouped_draft, grouped_trial, has_left, named, patients, skip,
}
import ./main { play }
import ./panel
import ./rounds
import ./studies { Plan }

with scenarios

fn saved_names(trial: Trial) -> List<Text> {
  trial.plan().criteria.groups.map(group => Text(group.name))
}

// ## Naming them

test "a draft has two to six groups or none, with names that read differently" {
  play(() => {
    trial = draft_trial(["Walk."], panel_size: 0)
    refused: List<(Criteria, Text)> = [
      (named(["Patients"]), "Name from 2 to 6 groups, or none."),
      (named(["A", "B", "C", "D", "E", "F", "G"]), "Name from 2 to 6 groups, or none."),
      (named(["Patients", "patients"]), "“patients” would be the name of two groups."),
      (named(["Patients", "\u{ad}"]), "Give each group a name of 1 to 40 characters."),
      (
        named(["Clinicians", "Patients"], quorum: 2),
        "With groups, the fewest ratings must be at least 3.",
      ),
      (
        Criteria { groups: [Group { id: 1, name: "A" }, Group { id: 1, name: "B" }] },
        "Two groups can't have the same id.",
      ),
    ]

    for (criteria, refusal) in refused {
      expect trial.set_criteria(criteria) fails e and e.message == refusal
      expect trial.lead.send(Server.studies.create(Plan { title: "Sleep", criteria })) fails e
        and e.message == refusal
    }

    expect saved_names(trial).is_empty()
    trial.set_criteria(named(["A", "B", "C", "D", "E", "é".repeat(40)]))
    trial.set_criteria(named([" Clinicians", "Patients\u{a0}"]))
    expect saved_names(trial) == ["Clinicians", "Patients"]
    trial.set_criteria(named([], quorum: 2))
    expect saved_names(trial).is_empty()
  })
}

expect GroupName.of(each(Text(""), " \u{200b}", "a".repeat(41))) is none

test "capitals, spacing and invisible characters don't make a name different" {
  (first, second) = each(
    ("Ärzte", "a\u{308}RZTE"),
    ("Straße", "STRASSE"),
    ("Ασθενείς", "ΑΣΘΕΝΕΊΣ"),
    ("Day staff", " day\u{a0} sta\u{ad}ff"),
  )

  expect checked(named([first, second])) fails e and e.message.ends_with("of two groups.")
}

test "the lead adds, renames and removes groups in the form" with test_tabs {
  play(() => {
    lead = signed_in("admin")
    tab = lead.open_tab("/new")
    tab.type("Title", "Falls")
    for i, name in ["Doctors", "Carers", "Patients"] {
      tab.click("Add a group")
      tab.type("Group {i + 1}", name)
    }

    tab.click("Create study")
    trial = Trial { id: lead.send(Server.studies.mine())[0].study.id, lead, panel: [] }
    first = trial.plan().criteria.groups

    tab.click("Settings")
    tab.type("Group 1", "Clinicians ")
    tab.click("Remove group 2")
    tab.click("Save")
    expect trial.plan().criteria.groups == [Group { ..first[0], name: "Clinicians" }, first[2]]

    tab.click("Remove group 1")
    tab.click("Save")
    expect tab.is_visible("Name from 2 to 6 groups, or none.")
    tab.click("Remove group 1")
    tab.click("Save")
    expect saved_names(trial).is_empty()
  })
}

test "groups that were typed before round 1 opened are refused, and can be discarded"
    with test_tabs {
  play(() => {
    trial = draft_trial(["Walk."])
    tab = trial.lead_tab("/settings")
    tab.type("Title", "Trips")
    for i, name in ["Clinicians", "Patients"] {
      tab.click("Add a group")
      tab.type("Group {i + 1}", name)
    }

    trial.open_round()
    wait(each(0s, 5s))  // The screen may or may not have heard of that.
    tab.click("Save")
    expect tab.is_visible("The groups were fixed when round 1 opened, so nothing was saved.")
    expect becomes_true(5s, () => not tab.is_visible("Add a group"))
    tab.click("Discard the change to the groups")
    tab.click("Save")
    expect trial.plan() == Plan { title: "Trips" }
  })
}

// ## Who is in which

// What each panelist is told is their own group.
fn own_groups(trial: Trial) -> List<Text> {
  trial.panel.map(panelist => panelist.send(Server.studies.overview(trial.id)).my_group else "-")
}

test "renaming a group keeps its people, and removing it leaves them with none" {
  play(() => {
    trial = grouped_draft(["Walk."], [("Doctors", 1), ("Patients", 1), ("Carers", 2)])
    trial.set_criteria(named(["Clinicians", "Patients"]))
    expect own_groups(trial) == ["Clinicians", "Patients", "-", "-"]
    trial.set_criteria(named(["Patients", "Clinicians", "Carers"]))
    expect own_groups(trial) == ["Patients", "Clinicians", "-", "-"]
    trial.set_criteria(named([]))
    expect trial.lead.send(Server.panel.list(trial.id))
      .all(it => it.group is none and not it.may_move)
  })
}

test "an invitation or a move from an old screen needs one of the study's groups" {
  play(() => {
    trial = grouped_draft(["Walk."], [("Clinicians", 1), ("Patients", 0), ("Carers", 0)])
    expect trial.lead.send(Server.panel.invite(trial.id, "zed@example.com")) fails e
      and e.message == "This study has groups, so choose one for the people that you invite."

    trial.set_criteria(each(named(["Clinicians", "Patients"]), named([])))
    expect trial.lead.send(Server.panel.invite(trial.id, "zed@example.com", 2)) fails e
      and e.message == "That group has been removed."
    expect trial.move("p0", 2) fails e and e.message == "That group has been removed."
    expect trial.lead.send(Server.panel.list(trial.id)).size == 1
  })
}

test "the panel screen has each person's group and each group's size" with test_tabs {
  play(() => {
    trial = draft_trial(["Walk."])
    tab = trial.lead_tab("/panel")
    expect not tab.is_visible("Their group") and not tab.is_visible("Group")
    expect trial.panelist_tab(0).count(css(".my-group")) == 0

    trial.set_criteria(named(["Clinicians", "Patients"]))
    tab.reload()
    expect tab.texts(css(".group-sizes dt")) == ["Clinicians", "Patients", "No group"]
    expect tab.texts(css(".group-sizes dd")) == ["0", "0", "3"]

    tab.type("Group of bo", "Patients")
    tab.type("Experts to invite", "cy <cy@example.com>\nzed <zed@example.com>")
    tab.type("Their group", "Clinicians")
    tab.click("Invite")
    expect tab.texts(css(".group-sizes dd")) == ["2", "1", "1"]
    expect ["bo", "cy", "di", "zed"].map(name => tab.value("Group of {name}"))
      == ["1", "0", "", "0"]
    expect trial.panelist_tab(0).texts(css(".my-group")) == ["Your group: Patients"]

    trial.leave([0, 2])
    expect becomes_true(5s, () => tab.texts(css(".group-sizes dd")) == ["2", "0"])
    tab.click("Invite bo again")
    expect tab.texts(css(".group-sizes dd")) == ["2", "1"]
  })
}

test "someone can be moved until they answer, and not by leaving and coming back" with test_tabs {
  play(() => {
    trial = grouped_trial(["Walk."], 3, 4)
    (ann, bo) = (5, 6)
    trial.answer(ann, 1, 2)
    tab = trial.lead_tab("/panel")
    expect tab.texts(css(".fixed-group")) == ["Patients"] and not tab.is_visible("Group of p5")
    tab.type("Group of p6", "Clinicians")
    trial.answer(bo, 1, 9)
    refusal = "p5@example.com has already answered in another group, and can't be moved."
    expect trial.move("p5", clinicians) fails e and e.message == refusal

    is_gone = each(false, true)
    if is_gone { trial.leave([ann]) }
    wait(1m)
    (since, lines) = (checkpoint(), "zed@example.com\np5@example.com")
    before = trial.lead.send(Server.panel.list(trial.id))
    expect trial.move("p5", clinicians) fails e and e.message == refusal
    expect trial.lead.send(Server.panel.invite(trial.id, lines, clinicians)) fails e
      and e.message == (if is_gone { has_left("p5@example.com") } else { refusal })
    wait(1m)
    expect trial.lead.send(Server.panel.list(trial.id)) == before
    expect since.outgoing_calls("MAIL").is_empty()

    if is_gone { trial.put_back("p5") }
    trial.lead.send(Server.panel.invite(trial.id, lines, patients))
    expect own_groups(trial)[ann..] == ["Patients", "Clinicians"]
    trial.rate(1, [8, 8, skip, 5, 5])
    trial.close_round()
    expect trial.finding(1).groups.map(group => group.tally)
      == [Tally { agree: 3 }, Tally { disagree: 1, unsure: 2 }]
  })
}

test "an answer fixes its giver's group in later rounds too, but in no other study" {
  play(() => {
    trial = grouped_trial(["Walk."], 3, 3)
    trial.answer(0, 1, 8)
    trial.next_round()
    expect trial.lead.send(Server.panel.invite(trial.id, "P0@EXAMPLE.COM", patients)) fails e
      and e.message.starts_with("P0@EXAMPLE.COM has already answered")

    other = grouped_draft(["Swim."], [("Clinicians", 0), ("Patients", 0)])
    other.lead.send(Server.panel.invite(other.id, "p0 <p0@example.com>", clinicians))
    other.move("p0", patients)
    expect trial.panel[0].send(Server.studies.mine()).map(it => it.study.my_group else "-")
      == ["Patients", "Clinicians"]
  })
}

test "nobody is moved once the study has finished" {
  play(() => {
    trial = grouped_trial(["Walk."], 3, 3)
    trial.close_round()
    trial.finish()
    expect trial.move("p0", patients) fails e and e.message == "This study has finished."
    expect trial.lead.send(Server.panel.list(trial.id)).all(it => not it.may_move)
  })
}

// ## Opening a round

test "round 1 opens once everyone has a group and each is large enough, and fixes the groups"
    with test_tabs {
  play(() => {
    trial = draft_trial(["Walk."], panel_size: 7)
    trial.set_criteria(named(["Clinicians", "Patients"]))
    for name in ["bo", "cy", "di", "ed", "flo"] { trial.move(name, clinicians) }
    expect trial.open_round() fails e
      and e.message
        == "2 panelists have no group. The group “Patients” has 0 people, and needs at least 3."

    for name in ["gus", "hal"] { trial.move(name, patients) }
    too_small = "The group “Patients” has 2 people, and needs at least 3."
    expect trial.open_round() fails e and e.message == too_small
    tab = trial.lead_tab()
    expect tab.is_visible(too_small) and not tab.is_visible("Open round 1")
    expect tab.is_visible("Invite the panel. It has 7 so far, and needs at least 3 in each group.")

    trial.move("flo", patients)
    tab.reload()
    tab.click("Open round 1")
    expect tab.has_text(css("dialog"), "This fixes the groups and the threshold at 75%")
    tab.click("Open it")
    tab.click("Settings")
    expect tab.has_text(css(".fixed-groups"), "The groups are Clinicians and Patients.")
    expect not tab.is_visible("Add a group") and tab.count(css(".unsaved-groups")) == 0

    if each(false, true) { trial.close_round() }
    for criteria in [
      named(["Clinicians", "Patients", "Carers"]),
      named(["Doctors", "Patients"]),
      named([]),
    ] {
      expect trial.set_criteria(criteria) fails e
        and e.message == "The groups were fixed when round 1 opened, so nothing was saved."
    }
  })
}

test "one panelist with no group holds up round 1, unless they've left" {
  play(() => {
    trial = grouped_draft(["Walk."], [("Clinicians", 3), ("Patients", 3), ("Carers", 1)])
    trial.set_criteria(named(["Clinicians", "Patients"]))
    expect trial.open_round() fails e and e.message == "1 panelist has no group."
    trial.leave([6])
    trial.open_round()
    expect trial.lead.send(Server.panel.invite(trial.id, "p6@example.com")) fails e
      and e.message.starts_with("This study has groups")
    expect trial.put_back("p6") fails e and e.message.starts_with("This study has groups")
  })
}

test "a later round waits until each group is large enough again" with test_tabs {
  play(() => {
    trial = grouped_trial(["Walk."], 4, 3)
    trial.leave([5, 6])
    trial.close_round()
    too_small = "The group “Patients” has 1 person, and needs at least 3."
    expect trial.open_round() fails e and e.message == too_small
    expect trial.lead_tab().is_visible(too_small)
    trial.put_back("p5")
    trial.lead.send(Server.panel.invite(trial.id, "zed@example.com", patients))
    trial.open_round()
  })
}

test "round 1 doesn't fix groups that the lead hasn't seen" {
  play(() => {
    trial = grouped_draft(["Walk."], [("Clinicians", 3), ("Patients", 3)])
    seen = trial.lead.send(Server.rounds.next(trial.id)).agenda
    trial.set_criteria(named([]))
    expect trial.lead.send(Server.rounds.open(trial.id, Seen.of(seen))) fails e
      and e.code == "changed_elsewhere"
  })
}
