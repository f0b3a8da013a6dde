// Answering "Outside my expertise".
import calls { Edit }
import test_tabs { css }
import server/scenarios { checkpoint, wait }
import ../share/consensus { Dropouts, Tally }
import ../share/response { Response, abstention, rated }
import ./account_helpers { mail_counts }
import ./answers
import ./helpers {
  Trial, Turn, abstain, clinicians, download, fill_in, grouped_trial, open_trial, skip,
}
import ./main { play }
import ./results { Flag }
import ./statements { Wording }
import ./studies

with scenarios

const outside = "Outside my expertise"

test "a panelist abstains with no reason, and can change to a rating and back" with test_tabs {
  play(() => {
    trial = open_trial(["Walk.", "Swim."])
    tab = trial.panelist_tab(0, "/rate/1")
    tab.click(outside)
    expect not tab.is_visible("Your reason")
    tab.click("Save and continue")
    expect trial.entry(0, 1).mine == abstention and tab.is_visible("1 of 2 answered")
    expect tab.texts(css(".entries .score")) == ["–", ""]

    tab.click(css(".entries a[title='Walk.']"))
    expect tab.is_checked(outside)
    fill_in(tab, 8, "It's free.")
    expect not tab.is_checked(outside)
    tab.click("Save and continue")
    expect trial.entry(0, 1).mine == rated(8, "It's free.")

    tab.click(css(".entries a[title='Walk.']"))
    tab.click(outside)
    expect not tab.is_checked("Rate 8")
    tab.click("Save and continue")
    expect trial.entry(0, 1).mine == abstention
  })
}

test "a reason that's been typed outlasts a change of mind, and a reload" with test_tabs {
  play(() => {
    trial = open_trial(["Walk."])
    tab = trial.panelist_tab(0, "/rate/1")
    tab.type("Your reason", "It's free.")
    if each(false, true) {
      for choice in ["Rate 8", outside] { tab.click(choice) }
    }

    tab.click("Rate 8")
    if each(false, true) {
      wait(5s)
      tab.reload()
    }

    expect tab.is_checked("Rate 8") and not tab.is_checked(outside)
    tab.click("Save")
    expect trial.entry(0, 1).mine == rated(8, "It's free.")
  })
}

test "an abstention that's been chosen outlasts a reload" with test_tabs {
  play(() => {
    trial = open_trial(["Walk."])
    if each(false, true) { trial.answer(0, 1, 2) }
    tab = trial.panelist_tab(0, "/rate/1")
    tab.click(outside)
    wait(5s)
    tab.reload()
    expect tab.is_checked(outside)
    tab.click("Save")
    expect trial.entry(0, 1).mine == abstention
  })
}

test "a panelist sees their own abstention in the results, and can repeat it" with test_tabs {
  play(() => {
    trial = open_trial(["Walk.", "Swim.", "Nap."])
    trial.rate(1, [abstain, 8, 8])
    trial.rate(2, [3, abstain, 8])
    trial.next_round()
    tab = trial.panelist_tab(0, "/results")
    expect tab.texts(css(".results .score")) == ["–", "3", ""]
    expect tab.attribute(css(".results .abstained"), "aria-label") == "Abstained"

    tab.visit("/studies/{trial.id}/rate/1")
    expect tab.texts(css(".own p")) == ["You abstained: {outside}"]
    if each(false, true) { fill_in(tab, 5, "Perhaps.") }
    tab.click("Use my last answer")
    expect tab.is_checked(outside) and not tab.is_checked("Rate 5")
    tab.click("Save and continue")
    expect trial.entry(0, 1).mine == abstention

    tab.click(outside)
    tab.click("Use my last answer")
    expect tab.is_checked("Rate 3") and not tab.is_checked(outside)
    tab.click("Save and continue")
    expect trial.entry(0, 2).mine == rated(3, "Because.")
  })
}

test "the server drops an abstention's reason, and refuses a rating's if it's blank or too long" {
  play(() => {
    trial = open_trial(["Walk."])
    (question, reason) = (trial.entry(0, 1).question, each("", " ", "x".repeat(1_001)))
    change = Edit.of(none, some(Response { choice: :abstain, reason }))
    expect trial.panel[0].send(Server.answers.save(trial.id, question, change)) == abstention
    expect trial.respond(0, 1, rated(8, reason)) fails e
      and e.message == "Give a reason, in up to 1,000 characters."
    expect trial.entry(0, 1).mine == abstention
  })
}

test "an abstention is refused after its round, for an old wording, or from someone who has left" {
  play(() => {
    trial = open_trial(["Walk."], panel_size: 4)
    change = Edit.of(none, some(abstention))
    late = Server.answers.save(trial.id, trial.entry(0, 1).question, change)
    message = match each("closed", "reworded", "left") {
      "closed" => {
        trial.next_round()
        "Round 1 has closed, so that answer wasn't saved."
      }
      "reworded" => {
        trial.close_round()
        trial.reword(1, "Run.")
        trial.open_round()
        "This statement has been reworded, so your answer to the old wording wasn't saved."
      }
      else => {
        trial.leave([0])
        "That study doesn't exist, or you aren't on its panel."
      }
    }

    expect trial.panel[0].send(late) fails e and e.message == message
    trial.put_back("bo")
    expect trial.entry(0, 1).mine is none
    expect trial.panel[0].send(Server.results.history(trial.id, 1)).all(it => it.mine is none)
  })
}

// ## Results

test "five who agree and two who can't judge accept a statement" with test_tabs {
  play(() => {
    trial = open_trial(["Walk."], panel_size: 7)
    trial.rate(1, [7, 8, 8, 9, 9, abstain, abstain])
    trial.close_round()
    tab = trial.panelist_tab(0, "/results/1")
    expect tab.is_visible("Accepted") and tab.is_visible("Median 8")
    expect tab.is_visible("5 of 5 (100%) agreed, and 4 were needed.")
    expect tab.count(css(".reasons p")) == 5 and tab.is_visible("2 abstained")
    expect trial.lead_tab("/report").texts(css(".findings .muted"))
      == ["Round 1: 5 of 5 (100%) agreed, and 4 were needed. 2 abstained"]
    expect download(trial, "results")[1..] == ["1|1|Walk.|accepted||5|8.0|0|0|0|0|0|0|1|2|2|2"]
    expect download(trial, "reasons")[1..] == [7, 8, 8, 9, 9].map(it => "1|1|Walk.|{it}|Because.")
  })
}

test "had those two rated it 5, it would be open, and wouldn't mention abstaining" with test_tabs {
  play(() => {
    trial = open_trial(["Walk."], panel_size: 7)
    trial.rate(1, [7, 8, 8, 9, 9, 5, 5])
    trial.close_round()
    tab = trial.panelist_tab(0, "/results/1")
    expect tab.is_visible("Still open")
      and tab.has_text(css(".explanation"), "5 of 7 (71.4%) agreed")
    expect not tab.screen().lower_ascii().contains("abst")
    expect not trial.lead_tab("/report").has_text(css(".findings"), "abst")
    expect download(trial, "results")[1..] == ["1|1|Walk.|open||7|8.0|0|0|0|0|2|0|1|2|2|0"]
  })
}

test "an abstention counts toward neither the threshold nor the fewest ratings" with test_tabs {
  play(() => {
    trial = open_trial(["Fast.", "Swim.", "Nap."], panel_size: 5)
    trial.rate(1, [1, 2, 3, 8, abstain])
    trial.rate(2, [9, 9, abstain, abstain, abstain])
    trial.rate(3, List.filled(5, abstain))
    trial.next_round()
    expect trial.panel[0].send(Server.answers.sheet(trial.id)).entries.map(it => it.number)
      == [2, 3]

    tab = trial.panelist_tab(0, "/results/1")
    expect tab.is_visible("Rejected") and tab.is_visible("1 abstained")
    expect tab.is_visible("3 of 4 (75%) disagreed, and 3 were needed.")
    tab.visit("/studies/{trial.id}/rate/2")
    expect tab.is_visible("Still open") and tab.is_visible("3 abstained")
    expect tab.is_visible("It had 2 ratings, and needs 3 to be settled.")
    tab.visit("/studies/{trial.id}/rate/3")
    expect tab.is_visible("Still open") and tab.is_visible("5 abstained")
    expect not tab.screen().contains("Median")
    expect download(trial, "results")[3] == "3|1|Nap.|open||0||0|0|0|0|0|0|0|0|0|5"
  })
}

test "an abstention counts toward progress, and its giver took part" with test_tabs {
  play(() => {
    trial = open_trial(["Walk.", "Swim."])
    trial.rate(1, [abstain, 8, abstain])
    trial.rate(2, [abstain, abstain])
    expect trial.panelist_tab(0).is_visible("You've finished round 1")
    expect trial.panel[2].send(Server.studies.mine())[0].unanswered == 1
    wait(1m)
    (since, tab) = (checkpoint(), trial.lead_tab())
    expect tab.is_visible("2 of 3 have finished round 1")
    expect tab.has_text(css(".next-step"), "1 partway through, and 0 yet to start.")
    tab.click("Send a reminder")
    expect mail_counts(since, ["bo", "cy", "di"]) == [0, 0, 1]

    trial.close_round()
    tab.click("Report")
    expect tab.texts(css(".rounds tbody td"))[2..4] == ["3", "0"]
  })
}

test "a rating that's replaced by an abstention leaves no trace" with test_tabs {
  play(() => {
    trial = open_trial(["Swim."], panel_size: 4)
    trial.answer(0, 1, 2, "Too cold")
    ann = trial.panelist_tab(0, "/rate/1")
    ann.click(outside)
    ann.click("Save")
    ann.click("Review your answers")
    ann.click("Rate 2")
    expect ann.value("Your reason") == ""

    trial.rate(1, [skip, abstain, 8, 8])
    bo = trial.panelist_tab(1, "/rate/1")
    fill_in(bo, 8, each("", " "))
    bo.click("Save")
    expect bo.count(css(".field-error")) == 1 and trial.entry(1, 1).mine == abstention
    bo.type("Your reason", "It's gentle.")
    bo.click("Save")
    trial.close_round()

    tab = trial.panelist_tab(0, "/results/1")
    expect tab.is_visible("Accepted") and tab.is_visible("1 abstained")
    expect tab.is_visible("3 of 3 (100%) agreed, and 3 were needed.")
    expect tab.texts(css(".own p")) == ["You abstained: {outside}"]
    expect tab.count(css(".histogram .mine")) == 0
    expect tab.texts(css(".reasons p")) == ["Because.", "Because.", "It's gentle."]
    shown = [
      tab.screen(),
      trial.lead_tab("/results/1").screen(),
      trial.lead_tab("/report").screen(),
    ]
    for text in download(trial, "results") + download(trial, "reasons") + shown {
      expect not text.contains("Too cold")
    }
  })
}

test "people who only abstained raise no flag by leaving, but are counted as having dropped out"
    with test_tabs {
  play(() => {
    trial = open_trial(["Run."], panel_size: 6)
    trial.rate(1, [8, 8, 1, abstain, abstain, abstain])
    trial.close_round()
    trial.reword(1, "Run daily.")
    trial.leave([4, 5])
    trial.open_round()
    trial.rate(1, [8, 8, 8, abstain])
    trial.close_round()

    tab = trial.lead_tab("/results/1")
    expect tab.texts(css(".verdict")) == ["Accepted", "Still open"]
    expect tab.texts(css(".abstentions")) == ["1 abstained", "3 abstained"]
    tab.click("Report")
    expect tab.texts(css(".rounds tbody td:not(:nth-child(2))")).join(" ")
      == "1 6 0 1 0 0 0 0 2 4 2 1 1 0 0 0"
  })
}

// ## Flags

// Takes a statement through two rounds, and rewords it between them if `wording` is another.
fn after_two_rounds(first: [Turn], second: [Turn], wording: Wording = "Walk.") -> Trial {
  trial = open_trial(["Walk."], panel_size: first.size)
  trial.rate(1, first)
  trial.close_round()
  trial.reword(1, wording)
  trial.open_round()
  trial.rate(1, second)
  trial.close_round()
  trial
}

const includes_abstainers = "Dropouts include any who rated it and then abstained."

test "agreement is flagged if its dissenters abstain, though they took part" with test_tabs {
  play(() => {
    trial = after_two_rounds([8, 8, 8, 1, 1], [8, 8, 8, abstain, abstain])
    tab = trial.lead_tab("/results/1")
    expect tab.texts(css(".verdict")) == ["Accepted Flagged: dropouts", "Still open"]
    expect tab.is_visible("3 of 3 (100%) agreed, and 3 were needed.")
    expect tab.texts(css(".abstentions")) == ["2 abstained"]
    expect tab.has_text(css(".dropout-warning"), "3 of 5 (60%) would agree")
    tab.click("Report")
    expect tab.texts(css(".rounds tbody tr:nth-child(2) td"))[2..4] == ["5", "0"]

    trial.ask_again(1)
    trial.open_round()
    expect trial.entry(3, 1).question.round == 3
  })
}

test "a flag reads the same however many of its dropouts abstained" with test_tabs {
  play(() => {
    (wording, badge, explanation) = each(
      (
        Wording("Walk."),
        "Accepted Flagged: dropouts",
        "This agreement comes from people dropping out. 2 panelists rated this wording before, but not in round 2. With their last ratings, 3 of 5 (60%) would agree",
      ),
      (
        Wording("Run."),
        "Accepted Flagged: reworded",
        "This agreement may come from people dropping out. 2 panelists last rated another wording, which can't be counted for this one. If every dropout came back, as few as 3 of 5 (60%) might agree",
      ),
    )

    second = [8, 8, 8, each(abstain, skip), each(abstain, skip)]
    tab = after_two_rounds([8, 8, 8, 1, 1], second, wording: wording).panelist_tab(0, "/results/1")
    expect tab.texts(css(".verdict"))[0] == badge
    expect tab.texts(css(".dropout-warning"))
      == ["{explanation}, which is under the 75% threshold. {includes_abstainers}"]
  })
}

test "someone who abstains twice has no rating to restore" {
  play(() => {
    found = after_two_rounds([8, 8, 5, 1, abstain], [8, 8, 8, abstain, abstain]).finding(1)
    expect found.verdict is :accepted and found.flag is none
  })
}

test "supporters who abstain are restored too, along with dissenters who skip" {
  play(() => {
    earlier = each(8, abstain)
    found = after_two_rounds(
      [8, 8, 5, 1, 1, earlier, earlier, earlier],
      [8, 8, 8, skip, skip, abstain, abstain, abstain],
    ).finding(1)
    expect found.verdict is :accepted and found.tally == Tally { agree: 3 } and found.abstained == 3
    if earlier == abstain {
      dropouts = Dropouts { last_ratings: Tally { disagree: 2 } }
      expect found.flag == Flag { warning: :dropouts, dropouts }
    } else {
      expect found.flag is none
    }
  })
}

test "dissenters who abstain and then stop answering are still restored" {
  play(() => {
    trial = after_two_rounds([8, 8, 8, 1, 1], [8, 8, 5, abstain, abstain])
    trial.open_round()
    trial.rate(1, [8, 8, 8])
    trial.close_round()
    found = trial.finding(1)
    expect found.verdict is :accepted and found.flag?.warning == :dropouts and found.abstained == 0
  })
}

test "the method says that abstentions aren't ratings, and that a flag includes them"
    with test_tabs {
  play(() => {
    trial = open_trial(["Walk."])
    trial.close_round()
    for tab in [trial.panelist_tab(0), trial.lead_tab("/report")] {
      expect tab.has_text(css(".method"), "Abstentions aren't counted as ratings")
      expect tab.has_text(css(".method"), "including people who rated it and then abstained")
      expect not tab.has_text(css(".method"), "hasn't dropped out")
    }
  })
}

// ## Groups

test "an abstention fixes its giver's group, and is only counted for the whole panel"
    with test_tabs {
  play(() => {
    trial = grouped_trial(["Walk."], 4, 4)
    trial.rate(1, List.filled(7, 8) + [abstain])
    expect trial.move("p7", clinicians) fails e and e.message.contains("can't be moved")
    trial.close_round()

    tab = trial.lead_tab("/results/1")
    expect tab.texts(css(".verdict")) == ["Accepted"]
    expect tab.texts(css(".abstentions")) == ["1 abstained"]
    tab.click("Report")
    expect tab.texts(css(".group-counts"))[1]
      == "Patients: 3 of 3 (100%) agreed and 0 of 3 (0%) disagreed."
    rows = download(trial, "results")
    expect rows[0].ends_with("|rated 9|abstained|group")
    expect rows[1..] == [
      "1|1|Walk.|accepted||7|8.0|0|0|0|0|0|0|0|7|0|1|",
      "1|1|Walk.|accepted||4|8.0|0|0|0|0|0|0|0|4|0||Clinicians",
      "1|1|Walk.|accepted||3|8.0|0|0|0|0|0|0|0|3|0||Patients",
    ]
  })
}

test "abstentions can leave a group with too few ratings" with test_tabs {
  play(() => {
    trial = grouped_trial(["Walk."], 4, 4)
    trial.rate(1, List.filled(6, 8) + [abstain, abstain])
    trial.close_round()
    tab = trial.lead_tab(each("/results/1", "/report"))
    expect tab.is_visible("Too few ratings from Patients") and tab.is_visible("2 abstained")
    expect tab.count(css(".group-result, .group-counts")) == 0
    expect download(trial, "results")[1..] == ["1|1|Walk.|open||6|8.0|0|0|0|0|0|0|0|6|0|2|"]
  })
}

test "a group whose dissenters abstain is named by the flag, with no counts" with test_tabs {
  play(() => {
    trial = grouped_trial(["Walk."], 5, 5)
    trial.rate(1, List.filled(8, 8) + [1, 1])
    trial.next_round()
    trial.rate(1, List.filled(8, 8) + [abstain, abstain])
    trial.close_round()
    expect trial.finding(1).flag
      == Flag { warning: :dropouts, dropouts: none, groups: ["Patients"] }

    tab = trial.panelist_tab(0, "/results/1")
    expect tab.texts(css(".verdict"))[0] == "Accepted Flagged: dropouts"
    expect tab.texts(css(".abstentions")) == ["2 abstained"]
    expect tab.texts(css(".dropout-warning")) == [
      "This agreement comes from people dropping out. Restoring dropouts' last ratings would undo it in Patients. {includes_abstainers}",
    ]
  })
}
