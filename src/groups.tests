import calls { Edit }
import test_tabs { css }
import server/scenarios { becomes_true, wait }
import ./account { signed_in }
import ./helpers { Trial, draft_trial }
import ./main { play }
import ./studies { Plan }

with scenarios

// Each group's id is its place in the list, from 0.
pub fn named(names: [Str], quorum: consensus.Quorum = 3) -> Criteria {
  groups = List.filled_by(names.size, id => Group { id, name: GroupName(names[id]) })
  Criteria { quorum, groups }
}

fn saved_names(trial: Trial) -> List<Text> {
  trial.plan().criteria.groups.map(group => Text(group.name))
}

// ## Naming them

test "a draft has two to six groups or none, with names that read differently" {
  play(() => {
    trial = draft_trial(["Walk."], panel_size: 0)
    refused: List<(Criteria, Text)> = [
      (named(["Patients"]), "Name from 2 to 6 groups, or none."),
      (named(["A", "B", "C", "D", "E", "F", "G"]), "Name from 2 to 6 groups, or none."),
      (named(["Patients", "patients"]), "“patients” would be the name of two groups."),
      (named(["Patients", "\u{ad}"]), "Give each group a name of 1 to 40 characters."),
      (
        named(["Clinicians", "Patients"], quorum: 2),
        "With groups, the fewest ratings must be at least 3.",
      ),
      (
        Criteria { groups: [Group { id: 1, name: "A" }, Group { id: 1, name: "B" }] },
        "Two groups can't have the same id.",
      ),
    ]

    for (criteria, refusal) in refused {
      expect trial.set_criteria(criteria) fails e and e.message == refusal
      expect trial.lead.send(Server.studies.create(Plan { title: "Sleep", criteria })) fails e
        and e.message == refusal
    }

    expect saved_names(trial).is_empty()
    trial.set_criteria(named(["A", "B", "C", "D", "E", "é".repeat(40)]))
    trial.set_criteria(named([" Clinicians", "Patients\u{a0}"]))
    expect saved_names(trial) == ["Clinicians", "Patients"]
    trial.set_criteria(named([], quorum: 2))
    expect saved_names(trial).is_empty()
  })
}

expect GroupName.of(each(Text(""), " \u{200b}", "a".repeat(41))) is none

test "capitals, spacing and invisible characters don't make a name different" {
  (first, second) = each(
    ("Ärzte", "a\u{308}RZTE"),
    ("Straße", "STRASSE"),
    ("Ασθενείς", "ΑΣΘΕΝΕΊΣ"),
    ("Day staff", " day\u{a0} sta\u{ad}ff"),
  )

  expect checked(named([first, second])) fails e and e.message.ends_with("of two groups.")
}

test "the lead adds, renames and removes groups in the form" with test_tabs {
  play(() => {
    lead = signed_in("admin")
    tab = lead.open_tab("/new")
    tab.type("Title", "Falls")
    for i, name in ["Doctors", "Carers", "Patients"] {
      tab.click("Add a group")
      tab.type("Group {i + 1}", name)
    }

    tab.click("Create study")
    trial = Trial { id: lead.send(Server.studies.mine())[0].study.id, lead, panel: [] }
    first = trial.plan().criteria.groups

    tab.click("Settings")
    tab.type("Group 1", "Clinicians ")
    tab.click("Remove group 2")
    tab.click("Save")
    expect trial.plan().criteria.groups == [Group { ..first[0], name: "Clinicians" }, first[2]]

    tab.click("Remove group 1")
    tab.click("Save")
    expect tab.is_visible("Name from 2 to 6 groups, or none.")
    tab.click("Remove group 1")
    tab.click("Save")
    expect saved_names(trial).is_empty()
  })
}

test "groups that were typed before round 1 opened are refused, and can be discarded"
    with test_tabs {
  play(() => {
    trial = draft_trial(["Walk."])
    tab = trial.lead_tab("/settings")
    tab.type("Title", "Trips")
    for i, name in ["Clinicians", "Patients"] {
      tab.click("Add a group")
      tab.type("Group {i + 1}", name)
    }

    trial.open_round()
    wait(each(0s, 5s))  // The screen may or may not have heard of that.
    tab.click("Save")
    expect tab.is_visible("The groups were fixed when round 1 opened, so nothing was saved.")
    expect becomes_true(5s, () => not tab.is_visible("Add a group"))
    tab.click("Discard the change to the groups")
    tab.click("Save")
    expect trial.plan() == Plan { title: "Trips" }
  })
}
