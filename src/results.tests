import test_tabs { css }
import server/scenarios { becomes_true }
import ../share/response { rated }
import ./helpers { open_trial }
import ./main { play }
import ./sample_trials { trial_with_both_flags, trial_with_dropouts, trial_with_flagged_rejection }

with scenarios

expect median([9, 1, 4]) == 4.0
expect median([9, 1, 4, 7]) == 5.5
expect median([]) is none

test "a panelist rates again beside the spread, the unsigned reasons and their own answer"
    with test_tabs {
  play(() => {
    trial = open_trial(["Walk."], panel_size: 4)
    trial.answer(0, 1, 8, "It's free.")
    trial.answer(1, 1, 2, "Ice is a risk.")
    trial.answer(2, 1, 8, "Good evidence.")
    trial.answer(3, 1, 5, "It depends.")
    expect trial.panel[0].send(Server.results.history(trial.id, 1)).is_empty()
    trial.next_round()

    tab = trial.panelist_tab(1, "/rate/1")
    expect tab.is_visible("2 of 4 (50%) agreed and 1 disagreed. It takes 3 on one side.")
    expect tab.is_visible("Median 6.5")
    expect tab.texts(css(".histogram .count")) == ["", "1", "", "", "1", "", "", "2", ""]
    expect tab.texts(css(".histogram .tick")) == ["1", "You", "3", "4", "5", "6", "7", "8", "9"]
    expect tab.attribute(css(".histogram li:nth-child(5) .bar"), "style")?.contains("40px") == true
    expect tab.texts(css(".histogram .thirds span")) == ["1 disagree", "1 unsure", "2 agree"]
    expect tab.texts(css(".own p")) == ["You said: Ice is a risk."]
    expect tab.texts(css(".reasons p"))
      == ["Ice is a risk.", "It depends.", "Good evidence.", "It's free."]

    expect tab.texts(css(".reasons h4")).map(heading => heading.lower_ascii())
      == ["why some disagreed", "why some were unsure", "why some agreed"]

    tab.click("Use my last answer")
    tab.click("Save")
    expect trial.entry(1, 1).mine == rated(2, "Ice is a risk.")
  })
}

test "how dropouts rated is only sent when it undoes an agreement" {
  play(() => {
    trial = open_trial(["Walk.", "Swim."], panel_size: 5)
    trial.rate(1, [8, 8, 8, 2, 5])
    trial.rate(2, [8, 2, 8, 8, 2])
    trial.next_round()
    for number in [1, 2] { trial.rate(number, [8, 8, 8]) }
    trial.close_round()

    latest =
      [1, 2].map(number => trial.panel[0].send(Server.results.history(trial.id, number))[0].finding)
    dropouts = Dropouts { last_ratings: Tally { disagree: 1, unsure: 1 } }
    expect latest[0].verdict is :accepted
      and latest[0].flag == Flag { warning: :dropouts, dropouts }
    expect latest[1].verdict is :accepted and latest[1].flag is none
  })
}

test "the results give each statement's latest verdict, and flag the one that dropouts made"
    with test_tabs {
  play(() => {
    tab = trial_with_dropouts().panelist_tab(0)
    expect tab.texts(css(".stats dd")) == ["2", "1 flagged for dropouts", "1", "1"]
    tab.click("Results")
    expect tab.texts(css(".results .verdict"))
      == ["Accepted Flagged: dropouts", "Still open", "Rejected", "Accepted"]
    expect tab.texts(css(".results .share"))
      == ["3 of 3 (100%)", "2 of 3 (66.6%)", "1 of 5 (20%)", "5 of 5 (100%)"]
    expect tab.texts(css(".split-bar .disagree")) == ["1", "4"]
    expect tab.texts(css(".split-bar .agree")) == ["3", "2", "1", "5"]
    expect tab.count(css(".split-bar .unsure")) == 0
    expect tab.texts(css(".results .score")) == ["9", "7", "1", "9"]

    tab.click("Walk.")
    expect tab.texts(css(".history h3")) == ["Round 2", "Round 1"]
    expect tab.texts(css(".dropout-warning")) == [
      "This agreement comes from people dropping out. 2 panelists rated this wording before, but not in round 2. With their last ratings, 3 of 5 (60%) would agree, which is under the 75% threshold. Dropouts include any who rated it and then abstained.",
    ]
  })
}

test "a rejection is flagged too, if those who were for it drop out" with test_tabs {
  play(() => {
    tab = trial_with_flagged_rejection().panelist_tab(0, "/results/1")
    expect tab.texts(css(".verdict")) == ["Rejected Flagged: dropouts", "Still open"]
    expect tab.has_text(
      css(".dropout-warning"),
      "With their last ratings, 3 of 5 (60%) would disagree",
    )
  })
}

test "the badges, the totals and the filter tell the two flags apart" with test_tabs {
  play(() => {
    tab = trial_with_both_flags().panelist_tab(0)
    expect tab.texts(css(".stats dd"))
      == ["3", "1 flagged for dropouts", "1 flagged after rewording", "0", "0"]
    tab.click("Results")
    expect tab.texts(css(".results .verdict"))
      == ["Accepted Flagged: dropouts", "Accepted Flagged: reworded", "Accepted"]

    (choice, wording) = each(
      ("Accepted, flagged: dropouts", "Walk."),
      ("Accepted, flagged: reworded", "Swim weekly."),
      ("Accepted", "Walk!"),
    )
    tab.click("Filter by Verdict")
    tab.click(choice)
    expect tab.texts(css(".row-link")) == [wording]
  })
}

test "the results can be sorted by agreement and searched" with test_tabs {
  play(() => {
    tab = trial_with_dropouts().lead_tab("/results")
    tab.click("Agreed")
    expect tab.texts(css(".row-link")) == ["Fast.", "Swim.", "Walk.", "Nap."]
    tab.type("Search", "flagged")
    expect becomes_true(2s, () => tab.texts(css(".row-link")) == ["Walk."])
  })
}

test "a flag counts dropouts from both this wording and an earlier one" with test_tabs {
  play(() => {
    trial = open_trial(["Walk."], panel_size: 6)
    trial.rate(1, [5, 5, 5, 5, 5, 9])
    trial.close_round()
    trial.reword(1, "Run.")
    trial.open_round()
    trial.rate(1, [5, 5, 5, 8, 2])
    trial.next_round()
    trial.rate(1, [8, 8, 8])
    trial.close_round()

    // With Ed's 8 and Flo's 2 it would still be 4 of 5. Gus's 9 was for another wording.
    tab = trial.lead_tab("/results/1")
    expect tab.has_text(css(".dropout-warning"), "1 panelist last rated another wording")
    expect tab.has_text(css(".dropout-warning"), "as few as 4 of 6 (66.6%) might agree")
  })
}

test "a statement's history leads to the next and the previous, where there is one" with test_tabs {
  play(() => {
    trial = open_trial(["Walk.", "Swim."])
    trial.close_round()
    tab = trial.panelist_tab(0, "/results/1")
    expect tab.texts(css(".history > .row .eyebrow")) == ["Statement 1 of 2"]
    expect tab.is_visible("Next") and not tab.is_visible("Previous")

    tab.click("Next")
    expect tab.texts(css("h2.wording")) == ["Swim."]
    expect tab.is_visible("Previous") and not tab.is_visible("Next")
    tab.click("Previous")
    expect tab.address() == "/studies/{trial.id}/results/1"
    expect tab.texts(css("h2.wording")) == ["Walk."]
  })
}

test "a statement with too few ratings says so" with test_tabs {
  play(() => {
    trial = open_trial(["Walk."])
    trial.rate(1, [8, 8])
    trial.close_round()
    expect trial.panelist_tab(2, "/results/1")
      .is_visible("It had 2 ratings, and needs 3 to be settled.")
  })
}

test "there are no results before a round has closed" with test_tabs {
  play(() => {
    trial = open_trial(["Walk."])
    trial.rate(1, [8, 8, 8])
    tab = trial.lead_tab("/results")
    expect tab.is_visible("Results will appear here when the first round has closed.")
    tab.visit("/studies/{trial.id}/results/{each(0, 1, 2)}")
    expect tab.is_visible("That statement has no results yet.")
  })
}
