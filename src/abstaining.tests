// Answering "Outside my expertise".
import calls { Edit }
import test_tabs { css }
import server/scenarios { wait }
import ../share/response { Response, abstention, rated }
import ./answers { fill_in }
import ./helpers { abstain, open_trial }
import ./main { play }
import ./panel
import ./results

with scenarios

const outside = "Outside my expertise"

test "a panelist abstains with no reason, and can change to a rating and back" with test_tabs {
  play(() => {
    trial = open_trial(["Walk.", "Swim."])
    tab = trial.panelist_tab(0, "/rate/1")
    tab.click(outside)
    expect not tab.is_visible("Your reason")
    tab.click("Save and continue")
    expect trial.entry(0, 1).mine == abstention and tab.is_visible("1 of 2 answered")
    expect tab.texts(css(".entries .score")) == ["–", ""]

    tab.click(css(".entries a[title='Walk.']"))
    expect tab.is_checked(outside)
    fill_in(tab, 8, "It's free.")
    expect not tab.is_checked(outside)
    tab.click("Save and continue")
    expect trial.entry(0, 1).mine == rated(8, "It's free.")

    tab.click(css(".entries a[title='Walk.']"))
    tab.click(outside)
    expect not tab.is_checked("Rate 8")
    tab.click("Save and continue")
    expect trial.entry(0, 1).mine == abstention
  })
}

test "a reason that's been typed outlasts a change of mind, and a reload" with test_tabs {
  play(() => {
    trial = open_trial(["Walk."])
    tab = trial.panelist_tab(0, "/rate/1")
    tab.type("Your reason", "It's free.")
    if each(false, true) {
      for choice in ["Rate 8", outside] { tab.click(choice) }
    }

    tab.click("Rate 8")
    if each(false, true) {
      wait(5s)
      tab.reload()
    }

    expect tab.is_checked("Rate 8") and not tab.is_checked(outside)
    tab.click("Save")
    expect trial.entry(0, 1).mine == rated(8, "It's free.")
  })
}

test "an abstention that's been chosen outlasts a reload" with test_tabs {
  play(() => {
    trial = open_trial(["Walk."])
    if each(false, true) { trial.answer(0, 1, 2) }
    tab = trial.panelist_tab(0, "/rate/1")
    tab.click(outside)
    wait(5s)
    tab.reload()
    expect tab.is_checked(outside)
    tab.click("Save")
    expect trial.entry(0, 1).mine == abstention
  })
}

test "a panelist sees their own abstention in the results, and can repeat it" with test_tabs {
  play(() => {
    trial = open_trial(["Walk.", "Swim.", "Nap."])
    trial.rate(1, [abstain, 8, 8])
    trial.rate(2, [3, abstain, 8])
    trial.next_round()
    tab = trial.panelist_tab(0, "/results")
    expect tab.texts(css(".results .score")) == ["–", "3", ""]
    expect tab.attribute(css(".results .abstained"), "aria-label") == "Abstained"

    tab.visit("/studies/{trial.id}/rate/1")
    expect tab.texts(css(".own p")) == ["You abstained: {outside}"]
    if each(false, true) { fill_in(tab, 5, "Perhaps.") }
    tab.click("Use my last answer")
    expect tab.is_checked(outside) and not tab.is_checked("Rate 5")
    tab.click("Save and continue")
    expect trial.entry(0, 1).mine == abstention

    tab.click(outside)
    tab.click("Use my last answer")
    expect tab.is_checked("Rate 3") and not tab.is_checked(outside)
    tab.click("Save and continue")
    expect trial.entry(0, 2).mine == rated(3, "Because.")
  })
}

test "the server drops an abstention's reason, and refuses a rating's if it's blank or too long" {
  play(() => {
    trial = open_trial(["Walk."])
    (question, reason) = (trial.entry(0, 1).question, each("", " ", "x".repeat(1_001)))
    change = Edit.of(none, some(Response { choice: :abstain, reason }))
    expect trial.panel[0].send(Server.answers.save(trial.id, question, change)) == abstention
    expect trial.respond(0, 1, rated(8, reason)) fails e
      and e.message == "Give a reason, in up to 1,000 characters."
    expect trial.entry(0, 1).mine == abstention
  })
}

test "an abstention is refused after its round, for an old wording, or from someone who has left" {
  play(() => {
    trial = open_trial(["Walk."], panel_size: 4)
    change = Edit.of(none, some(abstention))
    late = Server.answers.save(trial.id, trial.entry(0, 1).question, change)
    message = match each("closed", "reworded", "left") {
      "closed" => {
        trial.next_round()
        "Round 1 has closed, so that answer wasn't saved."
      }
      "reworded" => {
        trial.close_round()
        trial.reword(1, "Run.")
        trial.open_round()
        "This statement has been reworded, so your answer to the old wording wasn't saved."
      }
      else => {
        trial.leave([0])
        "That study doesn't exist, or you aren't on its panel."
      }
    }

    expect trial.panel[0].send(late) fails e and e.message == message
    trial.lead.send(Server.panel.invite(trial.id, "bo@example.com"))
    expect trial.entry(0, 1).mine is none
    expect trial.panel[0].send(Server.results.history(trial.id, 1)).all(it => it.mine is none)
  })
}
