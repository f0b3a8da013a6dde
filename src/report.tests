import test_tabs { css }
import server/scenarios { anonymous }
import ./helpers { download, grouped_draft, open_trial, skip }
import ./main { play }
import ./sample_trials {
  split_trial, trial_with_both_flags, trial_with_both_kinds_of_dropout, trial_with_dropouts,
  trial_with_lost_patients, trial_with_too_few,
}
import ./statements

with scenarios

test "the report has each round's figures, and each verdict with its flag" with test_tabs {
  play(() => {
    trial = trial_with_dropouts()
    trial.open_round()
    tab = trial.lead_tab("/report")
    expect tab.texts(css("tbody td:not(:nth-child(2))")).join(" ")
      == "1 5 0 4 1 1 0 0 2 3 2 2 1 0 1 0"
    expect tab.texts(css(".findings h2")) == ["Accepted (2)", "Rejected (1)", "Still open (1)"]
    expect tab.texts(css(".findings .wording")) == ["Walk.", "Nap.", "Fast.", "Swim."]
    expect tab.is_visible("Round 1: 4 of 5 (80%) disagreed, and 4 were needed.")
    expect tab.count(css(".dropout-warning")) == 1
    expect tab.attribute("Results (CSV)", "href") == "/downloads/{trial.id}/results.csv"
    expect tab.attribute("Reasons (CSV)", "href") == "/downloads/{trial.id}/reasons.csv"
  })
}

test "the table of rounds counts the two flags apart" with test_tabs {
  play(() => {
    tab = trial_with_both_flags().lead_tab("/report")
    expect tab.texts(css("thead th"))[7..] == ["Flagged: dropouts", "Flagged: reworded"]
    expect tab.texts(css("tbody td:not(:nth-child(2))")).join(" ")
      == "1 5 0 2 0 0 0 0 2 3 2 3 3 0 1 1"
  })
}

test "only a statement that came late is said to have, and not one that was reworded"
    with test_tabs {
  play(() => {
    tab = trial_with_both_flags().lead_tab("/report")
    expect tab.texts(css(".findings .wording")) == ["Walk.", "Swim weekly.", "Walk!"]
    expect tab.count(css(".late")) == 1
    expect tab.texts(css(".findings li:nth-child(3) .late"))
      == ["First asked in round 2. Dropouts in that round: 2."]
  })
}

test "a late statement's line keeps to its first round, and dropouts of both kinds give one flag"
    with test_tabs {
  play(() => {
    trial = open_trial(["Run."], panel_size: 6)
    trial.rate(1, [8, 8, 8, 1, 1, 1])
    trial.close_round()
    trial.reword(1, "Run daily.")
    trial.leave([5])
    trial.open_round()
    trial.rate(1, [8, 8, 8, 1, 1])
    trial.close_round()
    trial.lead.send(Server.statements.add(trial.id, "Rest."))
    trial.leave([3, 4])
    trial.open_round()
    trial.rate(1, [8, 8, 8])
    trial.rate(2, [5, 5, 8])
    trial.next_round()
    line = "First asked in round 3. Dropouts in that round: 3."
    expect trial.lead_tab("/report").texts(css(".late")) == [line]  // It's still open.

    // If one of them comes back, round 4 has fewer dropouts than round 3.
    is_back = each(false, true)
    if is_back { trial.put_back("ed") }

    trial.rate(2, [8, 8, 8, if is_back { 8 } else { skip }])
    trial.close_round()

    tab = trial.lead_tab()
    expect tab.texts(css(".stats dd")) == ["2", "1 flagged for dropouts", "0", "0"]
    tab.click("Results")
    expect tab.texts(css(".results .verdict")) == ["Accepted Flagged: dropouts", "Accepted"]
    tab.click("Report")
    expect tab.texts(css("tbody td:nth-child(8)")) == ["0", "0", "1", "0"]
    expect tab.texts(css("tbody td:nth-child(9)")) == ["0", "0", "0", "0"]
    expect tab.count(css(".late")) == 1
      and tab.texts(css(".findings li:nth-child(2) .late")) == [line]
  })
}

test "the results spreadsheet has every round of every statement, with its flag" {
  play(() => {
    rows = download(trial_with_dropouts(), "results")
    expect rows[0].starts_with("statement|round|wording|verdict|warning|ratings|median|rated 1|")
    expect rows[1..] == [
      "1|1|Walk.|open||5|7.0|0|1|0|0|1|0|1|2|0|0",
      "1|2|Walk.|accepted|lost if dropouts are restored|3|8.0|0|0|0|0|0|0|1|1|1|0",
      "2|1|Swim.|open||5|5.0|0|2|0|0|1|0|0|2|0|0",
      "2|2|Swim.|open||3|7.0|0|0|1|0|0|0|2|0|0|0",
      "3|1|Fast.|rejected||5|3.0|1|1|2|0|0|0|0|0|1|0",
      "4|1|Nap.|accepted||5|9.0|0|0|0|0|0|0|1|0|4|0",
    ]
  })
}

test "a flag that follows a rewording is in the lead's list, her figures and her spreadsheet"
    with test_tabs {
  play(() => {
    trial = open_trial(["Walk."], panel_size: 5)
    trial.rate(1, [8, 8, 8, 1, 1])
    trial.close_round()
    trial.reword(1, "Run.")
    trial.open_round()
    trial.rate(1, [8, 8, 8])
    trial.close_round()

    expect trial.lead_tab("/statements").texts(css(".verdict")) == ["Accepted Flagged: reworded"]
    figures = trial.lead.send(Server.report.rounds(trial.id))
    expect figures.map(it => (it.flagged_for_dropouts, it.flagged_after_rewording))
      == [(0, 0), (0, 1)]
    expect download(trial, "results")[2]
      .starts_with("1|2|Run.|accepted|may be lost if dropouts from another wording return|3|")
  })
}

test "someone counts as absent in every round until they come back" {
  play(() => {
    trial = open_trial(["Walk."], panel_size: 4)
    for turns in [[5, 5, 5, skip], [5, skip, skip, skip], [5, skip, 5, 5]] {
      trial.rate(1, turns)
      trial.next_round()
    }

    closings = trial.lead.send(Server.report.rounds(trial.id)).map(it => it.closing)
    expect closings.map(it => (it.respondents, it.dropouts)) == [(3, 0), (1, 2), (3, 1)]
  })
}

test "a spreadsheet is sent as a file that isn't cached, and that Excel reads as UTF-8" {
  play(() => {
    (trial, name) = (open_trial(["Walk."]), "{each("results", "reasons")}.csv")
    reply = trial.lead.get("/downloads/{trial.id}/{name}")
    expect reply.body.starts_with("\u{feff}statement,")
    expect reply.header("content-type") == "text/csv; charset=utf-8"
    expect reply.header("content-disposition")
      == "attachment; filename=\"{name}\"; filename*=UTF-8''{name}"
    expect reply.header("cache-control").contains("no-store")
  })
}

test "the reasons spreadsheet is unsigned, has only closed rounds, and is only for the lead" {
  play(() => {
    trial = open_trial(["Walk."])
    trial.answer(0, 1, 8, "Cheap, \"safe\".")
    trial.answer(1, 1, 2, "Icy.")
    trial.next_round()
    trial.answer(0, 1, 9, "Sealed.")
    expect download(trial, "reasons")[1..] == ["1|1|Walk.|2|Icy.", "1|1|Walk.|8|Cheap, \"safe\"."]

    path = "/downloads/{trial.id}/{each("results", "reasons")}.csv"
    expect trial.panel[0].get(path).status() == 404 and anonymous().get(path).status() == 401
  })
}

// ## Groups

const headings = "statement|round|wording|verdict|warning|ratings|median|rated 1|rated 2|rated 3|rated 4|rated 5|rated 6|rated 7|rated 8|rated 9|abstained"

test "the report names the groups, states the rule and gives each group's counts" with test_tabs {
  play(() => {
    tab = split_trial().lead_tab("/report")
    expect tab.has_text(css(".method"), "The panel's groups are Clinicians and Patients.")
    expect tab.has_text(css(".method"), "only accepted if every group accepts it")
    expect tab.texts(css(".findings h2")) == ["Still open (1)"] and tab.is_visible("Groups differ")
    expect tab.texts(css(".group-counts")) == [
      "Clinicians: 9 of 9 (100%) agreed and 0 of 9 (0%) disagreed.",
      "Patients: 0 of 3 (0%) agreed and 3 of 3 (100%) disagreed.",
    ]
  })
}

test "the report says how many of each group took part in each round, and dropped out"
    with test_tabs {
  play(() => {
    tab = trial_with_lost_patients(2).lead_tab("/report")
    expect tab.texts(css(".attendance tbody td")).chunks(4).map(row => row.join(" "))
      == ["1 Clinicians 9 0", "1 Patients 5 0", "2 Clinicians 9 0", "2 Patients 3 2"]
    expect tab.texts(css(".rounds tbody td:not(:nth-child(2))")).join(" ")
      == "1 14 0 1 0 0 0 0 2 12 2 1 1 0 1 0"
    expect tab.has_text(css(".dropout-warning"), "would undo it in Patients.")
  })
}

test "the results spreadsheet has a row for the whole panel, and one for each group" {
  play(() => {
    trial = split_trial()
    expect download(trial, "results") == [
      "{headings}|group",
      "1|1|Walk.|open||12|8.0|0|2|1|0|0|0|0|9|0|0|",
      "1|1|Walk.|accepted||9|8.0|0|0|0|0|0|0|0|9|0||Clinicians",
      "1|1|Walk.|rejected||3|2.0|0|2|1|0|0|0|0|0|0||Patients",
    ]

    expect download(trial, "reasons")
      == ["statement|round|wording|rating|reason"]
        + ([2, 2, 3] + List.filled(9, 8)).map(rating => "1|1|Walk.|{rating}|Because.")
  })
}

test "without groups the same ratings accept it, and the report has nothing about groups"
    with test_tabs {
  play(() => {
    trial = open_trial(["Walk."], panel_size: 12)
    trial.rate(1, List.filled(9, 8) + [2, 2, 3])
    trial.close_round()
    expect download(trial, "results")
      == [headings, "1|1|Walk.|accepted||12|8.0|0|2|1|0|0|0|0|9|0|0"]
    expect not trial.lead_tab("/report").screen().lower_ascii().contains("group")
  })
}

test "a result with too few ratings has no group's figures in the report or the spreadsheet"
    with test_tabs {
  play(() => {
    trial = trial_with_too_few()
    expect download(trial, "results")[1..] == [
      "1|1|Swim.|open||9|8.0|0|1|0|0|0|0|0|7|1|0|",
      "2|1|Walk.|accepted||10|8.0|0|0|0|0|0|0|3|3|4|0|",
      "2|1|Walk.|accepted||4|9.0|0|0|0|0|0|0|0|0|4||Clinicians",
      "2|1|Walk.|accepted||3|8.0|0|0|0|0|0|0|0|3|0||Carers",
      "2|1|Walk.|accepted||3|7.0|0|0|0|0|0|0|3|0|0||Patients",
    ]

    tab = trial.lead_tab("/report")
    expect tab.is_visible("Too few ratings from Patients") and not tab.is_visible("Groups differ")
    expect tab.texts(css(".group-counts strong")) == ["Clinicians:", "Carers:", "Patients:"]
  })
}

test "a group's row only shows a flag that names it" {
  play(() => {
    expect download(trial_with_both_kinds_of_dropout(), "results")[4..] == [
      "1|2|Run daily.|open||8|8.0|2|0|0|0|0|0|0|6|0|0|",
      "1|2|Run daily.|open||5|8.0|2|0|0|0|0|0|0|3|0||Clinicians",
      "1|2|Run daily.|accepted||3|8.0|0|0|0|0|0|0|0|3|0||Patients",
      "1|3|Run daily.|accepted|lost if dropouts are restored|6|8.0|0|0|0|0|0|0|0|6|0|0|",
      "1|3|Run daily.|accepted|lost if dropouts are restored|3|8.0|0|0|0|0|0|0|0|3|0||Clinicians",
      "1|3|Run daily.|accepted||3|8.0|0|0|0|0|0|0|0|3|0||Patients",
    ]
  })
}

test "a spreadsheet won't run a group's name, or take it for a date" {
  play(() => {
    trial = grouped_draft(["Walk."], [("=1+1", 3), ("3-4", 3)])
    trial.open_round()
    trial.rate(1, List.filled(6, 8))
    trial.close_round()
    expect download(trial, "results")[2..].map(row => row.cut_last('|').1 else "")
      == ["'=1+1", "'3-4"]
  })
}
