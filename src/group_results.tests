// What rounds find in a study that has groups.
import test_tabs { css }
import server/scenarios
import ../share/consensus { Verdict }
import ./helpers { Trial, grouped_trial, skip }
import ./main { play }
import ./results { Finding, Flag }
import ./rounds
import ./sample_trials {
  split_trial, trial_with_both_kinds_of_dropout, trial_with_lost_patients, trial_with_too_few,
}
import ./statements

with scenarios

fn verdicts(finding: Finding) -> List<Verdict> { finding.groups.map(group => group.verdict) }

test "a majority of the panel can't outvote a group" {
  play(() => {
    trial = split_trial()
    found = trial.finding(1)
    expect found.verdict is :open and (found.tally.agree, found.tally.total()) == (9, 12)
    expect found.groups.map(group => (group.name, group.verdict, group.median else 0.0))
      == [("Clinicians", Verdict.accepted, 8.0), ("Patients", Verdict.rejected, 2.0)]

    trial.reword(1, "Walk if you can.")
    trial.open_round()
    expect trial.entry(0, 1).question.wording == "Walk if you can."
  })
}

// The statements are accepted, rejected, open with groups that differ, and open in both groups.
fn trial_with_each_verdict() -> Trial {
  trial = grouped_trial(["Walk.", "Fast.", "Swim.", "Nap."], 4, 4)
  trial.rate(1, [7, 8, 9, 5, 8, 8, 7, 1])
  trial.rate(2, [1, 2, 3, 9, 1, 1, 1, 4])
  trial.rate(3, [8, 8, 8, 8, 8, 8, 5, 5])
  trial.rate(4, [8, 8, 1, 1, 5, 5, 5, 5])
  trial.close_round()
  trial
}

test "a statement is settled when every group reaches the same verdict, and only then" {
  play(() => {
    trial = trial_with_each_verdict()
    found = [1, 2, 3, 4].map(number => trial.finding(number))
    expect found.map(it => it.verdict) == [:accepted, :rejected, :open, :open]
    expect found.map(verdicts)
      == [[:accepted, :accepted], [:rejected, :rejected], [:accepted, :open], [:open, :open]]
    expect trial.lead.send(Server.rounds.next(trial.id)).agenda.items.map(it => it.wording)
      == ["Swim.", "Nap."]
  })
}

test "if one group gave too few ratings, no group's figures are sent to anyone" {
  play(() => {
    trial = trial_with_too_few()
    reader = each(copy trial.lead, copy trial.panel[0], copy trial.panel[8])
    feedback = copy reader.send(Server.results.history(trial.id, 1))[0]
    found = feedback.finding
    expect found.verdict is :open and found.too_few == ["Patients"] and found.groups.is_empty()
    expect found.spread == [0, 1, 0, 0, 0, 0, 0, 7, 1] and feedback.reasons.size == 9
    expect reader.send(Server.results.standings(trial.id))[0].finding == found
    expect trial.lead.send(Server.statements.list(trial.id))[0].latest == found
    expect trial.finding(2).groups.map(group => group.name) == ["Clinicians", "Carers", "Patients"]
  })
}

test "dropouts are restored to their own group, and the flag names it and gives no counts"
    with test_tabs {
  play(() => {
    trial = trial_with_lost_patients(2)
    expect trial.finding(1).flag
      == Flag { warning: :dropouts, dropouts: none, groups: ["Patients"] }
    expect trial.panelist_tab(0, "/results/1").texts(css(".dropout-warning")) == [
      "This agreement comes from people dropping out. Restoring dropouts' last ratings would undo it in Patients. Dropouts include any who rated it and then abstained.",
    ]

    trial.ask_again(1)
    trial.open_round()
  })
}

test "a group's dropouts from another wording raise the other flag" with test_tabs {
  play(() => {
    trial = trial_with_lost_patients(2, wording: "Walk daily.")
    expect trial.finding(1).flag
      == Flag { warning: :reworded, dropouts: none, groups: ["Patients"] }
    expect trial.panelist_tab(0, "/results/1").texts(css(".dropout-warning")) == [
      "This agreement may come from people dropping out. Dropouts who last rated another wording might undo it in Patients. Dropouts include any who rated it and then abstained.",
    ]
  })
}

test "there's no flag if the group would agree with its dropout restored" {
  play(() => { expect trial_with_lost_patients(1).finding(1).flag is none })
}

test "a flag names only the groups that raise its kind, and an open statement has none" {
  play(() => {
    trial = trial_with_both_kinds_of_dropout()
    history = trial.lead.send(Server.results.history(trial.id, 1))
    (third, second) = (history[0].finding, history[1].finding)
    expect second.verdict is :open
      and verdicts(second) == [:open, :accepted]
      and second.flag is none
    expect third.verdict is :accepted
      and third.flag == Flag { warning: :dropouts, dropouts: none, groups: ["Clinicians"] }
  })
}

// ## On the screen

test "the history and the rating screen have each group beside the whole panel" with test_tabs {
  play(() => {
    trial = split_trial()
    trial.open_round()
    tab = trial.panelist_tab(10, each("/results/1", "/rate/1"))
    expect tab.texts(css(".verdict")) == ["Still open Groups differ"]
    expect tab.texts(css(".explanation")) == [
      "In the whole panel, 9 of 12 (75%) agreed and 3 of 12 (25%) disagreed. It's only settled if every group accepts it, or every group rejects it.",
    ]

    expect tab.texts(css(".group-result h4")) == ["Clinicians", "Patients"]
    expect tab.texts(css(".group-result .badge")) == ["Accepted", "Rejected"]
    expect tab.texts(css(".group-result .end")) == ["Median 8", "Median 2"]
    expect tab.texts(css(".histogram .count")).chunks(9).map(counts => counts.join(","))
      == [",2,1,,,,,9,", ",,,,,,,9,", ",2,1,,,,,,"]
    expect tab.count(css(".reasons")) == 1 and tab.count(css(".reasons .reason")) == 12
    expect not tab.has_text(css(".reasons"), "Patients")
  })
}

test "the results have a badge where groups differ, and the filter picks those" with test_tabs {
  play(() => {
    trial = trial_with_each_verdict()
    badges: List<Text> = ["Accepted", "Rejected", "Still open Groups differ", "Still open"]
    expect trial.lead_tab("/statements").texts(css(".verdict")) == badges
    tab = trial.panelist_tab(0, "/results")
    expect tab.texts(css(".results .verdict")) == badges
    tab.click("Filter by Verdict")
    tab.click("Still open, groups differ")
    expect tab.texts(css(".row-link")) == ["Swim."]
  })
}

test "a result with too few ratings names the group, and only shows the whole panel"
    with test_tabs {
  play(() => {
    trial = trial_with_too_few()
    tab = if each(true, false) {
      trial.lead_tab("/results")
    } else {
      trial.panelist_tab(0, "/results")
    }

    expect tab.texts(css(".verdict")) == ["Still open Too few ratings from Patients", "Accepted"]
    tab.click("Swim.")
    expect tab.is_visible("Too few ratings from Patients") and tab.count(css(".group-result")) == 0
    expect tab.texts(css(".histogram .count")).join(",") == ",1,,,,,,7,1"
    expect tab.count(css(".reasons .reason")) == 9

    tab.click("Next")
    expect tab.texts(css(".group-result h4")) == ["Clinicians", "Carers", "Patients"]
    expect tab.texts(css(".group-result .end")) == ["Median 9", "Median 8", "Median 7"]
  })
}

test "every group that gave too few ratings is named, even if nobody rated it" with test_tabs {
  play(() => {
    trial = grouped_trial(["Walk."], 3, 3)
    if each(false, true) { trial.rate(1, [9, 9, skip, 1, 1]) }
    trial.close_round()
    expect trial.lead_tab("/results/1").texts(css(".verdict"))
      == ["Still open Too few ratings from Clinicians and Patients"]
  })
}
