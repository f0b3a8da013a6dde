import test_tabs { css }
import server/scenarios { TestClient }
import ../share/response { rated }
import ./account_helpers { signed_in }
import ./answers
import ./helpers { draft_trial, new_study, open_trial, skip }
import ./main { play }
import ./results
import ./sample_trials { trial_with_dropouts, trial_with_flagged_rejection }
import ../share/consensus

with scenarios

fn wordings(lead: TestClient, id: Str) -> List<Text> {
  lead.send(Server.statements.list(id)).map(listed => Text(listed.item.wording))
}

test "the lead pastes statements, edits one and removes another" with test_tabs {
  play(() => {
    lead = signed_in("admin")
    tab = lead.open_tab("/studies/{new_study(lead)}/statements")
    tab.type("New statements", "Walk  daily. \n\nSwim weekly.\r\nSleep well.")
    tab.click("Add statements")
    expect tab.texts(css(".wording")) == ["Walk daily.", "Swim weekly.", "Sleep well."]

    tab.click("Edit statement 3")
    tab.type("Wording", "Sleep for eight hours.")
    tab.click("Save wording")
    tab.click("Remove statement 1")
    tab.click(css("dialog button", text: "Remove"))
    expect tab.texts(css(".wording")) == ["Swim weekly.", "Sleep for eight hours."]
    expect tab.texts(css(".ordinal")) == ["1", "2"]
  })
}

test "statements can be put in another order, and a new one goes last" {
  play(() => {
    lead = signed_in("admin")
    id = new_study(lead)
    lead.send(Server.statements.add(id, "A\nB\nC"))
    [a, b, c] =
      lead.send(Server.statements.list(id)).map(it => it.item) else panic("three were added")
    lead.send(Server.statements.move(id, c.id, a.id))
    expect wordings(lead, id) == ["C", "A", "B"]
    lead.send(Server.statements.move(id, a.id, none))
    lead.send(Server.statements.move(id, c.id, b.id))
    lead.send(Server.statements.add(id, "D"))
    expect wordings(lead, id) == ["C", "B", "A", "D"]
  })
}

test "the lead moves a statement with the keys" with test_tabs {
  play(() => {
    lead = signed_in("admin")
    id = new_study(lead)
    lead.send(Server.statements.add(id, "A\nB\nC"))
    tab = lead.open_tab("/studies/{id}/statements")
    tab.focus(css("main li:first-child button:not(.small)"))
    for key in ["space", "arrowdown", "space"] { tab.press(key) }
    expect wordings(lead, id) == ["B", "A", "C"] and tab.texts(css(".wording")) == ["B", "A", "C"]
    expect tab.texts(css(".ordinal")) == ["1", "2", "3"]
  })
}

test "a paste that has a mistake adds nothing" {
  play(() => {
    lead = signed_in("admin")
    id = new_study(lead)
    (lines, refusal) = each(
      (Text("A\nB\n A"), "“A” would be in the list twice."),
      (Text("A b\nA\u{a0}b"), "“A b” would be in the list twice."),
      (Text("caf\u{e9}\ncafe\u{301}"), "“caf\u{e9}” would be in the list twice."),
      (Text("Ab\nA\u{200b}b"), "“A\u{200b}b” would be in the list twice."),
      (Text("\u{200b}\n\u{a0}"), "Enter at least one statement."),
      ("A\n{"x".repeat(601)}", "Keep each statement to between 1 and 600 characters."),
      (Text(" \n"), "Enter at least one statement."),
      ("A\n".repeat(201), "A study can have up to 200 statements."),
    )

    expect lead.send(Server.statements.add(id, lines)) fails e and e.message == refusal
    expect wordings(lead, id).is_empty()
  })
}

test "the longest statements are told apart by their last character" {
  play(() => {
    lead = signed_in("admin")
    (id, start) = (new_study(lead), "\u{20000}".repeat(599))
    lead.send(Server.statements.add(id, "{start}a\n{start}b"))
    expect wordings(lead, id) == ["{start}a", "{start}b"]
    expect lead.send(Server.statements.add(id, "{start}b")) fails e and e.message.contains("twice")
  })
}

// ## Between rounds

test "only a statement that's stuck can be reworded, and none that was asked can be removed"
    with test_tabs {
  play(() => {
    trial = trial_with_dropouts()
    tab = trial.lead_tab("/statements")
    expect tab.texts(css(".statement button")) == ["Reword"]
    expect trial.reword(each(1, 3, 4), "Run.") fails e and e.message.contains("has settled")
    expect trial.lead.send(Server.statements.remove(trial.id, Seen.of(trial.statement(2)))) fails e
      and e.message.contains("stays in the record")

    tab.click("Reword statement 2")
    tab.type("Wording", "Swim weekly.")
    tab.click("Save wording")
    expect tab.is_visible("Reworded since") and trial.finding(2).wording == "Swim."
    trial.open_round()

    panelist = trial.panelist_tab(0, "/rate/2")
    expect panelist.texts(css("h2.wording")) == ["Swim weekly."]
    expect panelist.is_visible("This has been reworded.")
      and not panelist.is_visible("Use my last answer")
  })
}

test "a rating of the old wording isn't pooled, whichever round it claims to be for" {
  play(() => {
    trial = open_trial(["Walk."], panel_size: 4)
    trial.rate(1, [9, 9, 1])
    old_question = trial.entry(3, 1).question
    trial.close_round()
    trial.reword(1, "Run.")
    trial.open_round()

    question = answers.Question { ..old_question, round: each(1, 2) }
    change = Edit.of(none, some(rated(9, "Yes.")))
    expect trial.panel[3].send(Server.answers.save(trial.id, question, change)) fails e
      and e.message.contains("has been reworded")
    trial.rate(1, [skip, skip, 8])
    trial.close_round()
    expect trial.finding(1).tally == consensus.Tally { agree: 1 }
      and trial.finding(1).verdict is :open
  })
}

test "rewording a statement doesn't wash out the flag for its dropouts" with test_tabs {
  play(() => {
    trial = open_trial(["Walk."], panel_size: 5)
    trial.rate(1, [1, 2, 3, 9, 9])
    trial.close_round()
    trial.reword(1, "Walk!")
    trial.open_round()
    trial.rate(1, [1, 2, 3])
    trial.close_round()

    tab = trial.lead_tab("/results/1")
    expect tab.texts(css(".verdict")) == ["Rejected Flagged: reworded", "Still open"]
    expect tab.has_text(css(".dropout-warning"), "2 panelists last rated another wording")
    expect tab.has_text(css(".dropout-warning"), "as few as 3 of 5 (60%) might disagree")
    expect tab.is_visible("Worded as: Walk.")
  })
}

test "a statement can't be reworded to read like another, or like nothing" {
  play(() => {
    trial = draft_trial(["Un caf\u{e9}", "Swim."], panel_size: 0)
    lookalike = each(Wording("Un\u{a0}caf\u{e9}"), "Un cafe\u{301}", "Un caf\u{e9}\u{2060}")
    expect trial.reword(2, lookalike) fails e and e.message.contains("in the list twice")
    expect trial.reword(2, "\u{7f}") fails e and e.message.contains("between 1 and 600")

    // It doesn't clash with itself, and another study may have the same.
    trial.reword(1, lookalike)
    trial.lead.send(Server.statements.add(new_study(trial.lead), lookalike))
  })
}

test "a text that only looks like a new wording keeps its dropouts' last ratings" {
  play(() => {
    trial = open_trial(["Un caf\u{e9}"], panel_size: 5)
    trial.rate(1, [8, 8, 8, 1, 1])
    trial.close_round()
    if each(false, true) {
      trial.reword(1, "Run.")
      trial.open_round()
      trial.close_round()
    }

    trial.reword(1, each(Wording("Un\u{a0}caf\u{e9}"), "Un cafe\u{301}", "Un ca\u{ad}f\u{e9}"))
    trial.open_round()
    trial.rate(1, [8, 8, 8])
    trial.close_round()
    dropouts = consensus.Dropouts { last_ratings: consensus.Tally { disagree: 2 } }
    expect trial.finding(1).wording == "Un caf\u{e9}"
    expect trial.finding(1).flag == results.Flag { warning: :dropouts, dropouts }
  })
}

test "a wording can't shed its dissenters by moving to another statement" {
  play(() => {
    trial = open_trial(["Walk.", "Swim."], panel_size: 5)
    trial.rate(1, [8, 8, 8, 1, 1])
    trial.close_round()
    trial.reword(1, "Run.")
    if each(false, true) {
      trial.open_round()
      trial.close_round()
    }

    text = each(Wording("Walk."), "Wa\u{ad}lk.")
    refusal = "“{text}” was asked as another statement, and only that one can go back to it."
    expect trial.lead.send(Server.statements.add(trial.id, text)) fails e and e.message == refusal
    expect trial.reword(2, text) fails e and e.message == refusal
    trial.lead.send(Server.statements.add(new_study(trial.lead), text))

    trial.reword(1, text)
    trial.open_round()
    trial.rate(1, [8, 8, 8])
    trial.close_round()
    expect trial.finding(1).flag?.warning == :dropouts
  })
}

test "a flagged statement can be asked again, and its flag goes when the dropouts return"
    with test_tabs {
  play(() => {
    trial = trial_with_dropouts()
    expect trial.ask_again(4) fails e
      and e.message == "Only an agreement that's flagged can be asked again."
    trial.lead_tab("/statements").click("Ask statement 1 again")
    trial.open_round()
    trial.rate(1, [9, 8, 7, 7, 4])
    trial.close_round()

    expect trial.finding(1).verdict is :accepted and trial.finding(1).flag is none
    expect trial.lead.send(Server.rounds.next(trial.id)).agenda.items
      == [rounds.AgendaItem { id: trial.statement(2).id, wording: "Swim." }]
  })
}

test "unticking “Ask again” takes a statement out of the next round, and keeps its flag"
    with test_tabs {
  play(() => {
    tab = trial_with_flagged_rejection().lead_tab("/statements")
    tab.click("Ask statement 1 again")
    tab.click("Overview")
    expect tab.is_visible("Next: round 3")

    tab.click("Statements")
    expect tab.is_checked("Ask statement 1 again")
    tab.click("Ask statement 1 again")
    tab.click("Overview")
    expect tab.is_visible("There's no round 3 to open")
    expect tab.is_visible("No statement is waiting to be rated.")
    tab.click("Results")
    expect tab.texts(css(".results .verdict")) == ["Rejected Flagged: dropouts"]
  })
}

test "the list can't change during a round or after the last, or be reordered after the first" {
  play(() => {
    trial = open_trial(["Walk.", "Swim."])
    (lead, id, first) = (trial.lead, trial.id, trial.statement(1))
    refusal = each("That has to wait until round 1 has closed.", "This study has finished.")
    if refusal.contains("finished") {
      trial.close_round()
      trial.finish()
    }

    expect lead.send(Server.statements.add(id, "Nap.")) fails e and e.message == refusal
    expect trial.reword(1, "Run.") fails e and e.message == refusal
    expect lead.send(Server.statements.remove(id, Seen.of(first))) fails e and e.message == refusal
    expect trial.ask_again(1) fails e and e.message == refusal
    expect lead.send(Server.statements.move(id, first.id, none)) fails e
      and e.message.contains("keep their numbers")
  })
}

test "a statement that's added between rounds goes last, and can be removed until it's asked" {
  play(() => {
    trial = open_trial(["Walk.", "Swim."])
    trial.close_round()
    trial.lead.send(Server.statements.add(trial.id, "Fast.\nNap."))
    expect trial.lead.send(Server.statements.move(trial.id, trial.statement(1).id, none)) fails e
      and e.message.contains("keep their numbers")
    trial.lead.send(Server.statements.remove(trial.id, Seen.of(trial.statement(3))))
    expect wordings(trial.lead, trial.id) == ["Walk.", "Swim.", "Nap."]
  })
}
