import test_tabs { css }
import server/scenarios
import ../share/response { rated }
import ./helpers { fill_in, open_trial }
import ./main { play }

with scenarios

test "a panelist skips a statement, is brought back to it, and changes an answer" with test_tabs {
  play(() => {
    trial = open_trial(["Walk.", "Swim."])
    tab = trial.panelist_tab(0)
    expect tab.is_visible("You've answered 0 of 2 statements.")
    tab.click("Start rating")
    tab.click(css(".entries a[title='Swim.']"))
    fill_in(tab, 2, "Few can.")
    tab.click("Save and continue")
    expect tab.texts(css("h2.wording")) == ["Walk."] and tab.value("Your reason") == ""
    expect tab.is_visible("1 of 2 answered")
    fill_in(tab, 8, "It's free.")
    tab.click("Save")
    expect tab.is_visible("You've finished round 1")

    tab.click("Review your answers")
    expect tab.texts(css(".entries .score")) == ["8", "2"] and tab.is_checked("Rate 8")
    tab.click("Rate 9")
    tab.click("Save")
    expect trial.entry(0, 1).mine == rated(9, "It's free.")
    expect trial.entry(1, 1).mine is none
  })
}

test "an answer needs both a rating and a reason" with test_tabs {
  play(() => {
    trial = open_trial(["Walk."])
    tab = trial.panelist_tab(0, "/rate/1")
    match each("nothing", "rating", "reason") {
      "rating" => fill_in(tab, 7, " ")
      "reason" => tab.type("Your reason", "It's free.")
      else => {}
    }

    tab.click("Save")
    expect tab.count(css(".field-error")) > 0 and trial.entry(0, 1).mine is none
  })
}

test "an answer that arrives late doesn't replace a newer one" {
  play(() => {
    trial = open_trial(["Walk."])
    late = Edit.of(none, some(rated(2, "No.")))
    trial.answer(0, 1, 8)
    expect trial.panel[0].send(
      Server.answers.save(trial.id, trial.entry(0, 1).question, late)
    ) fails e and e.code == "changed_elsewhere"
  })
}

test "a settled statement can't be rated, and none can between rounds" with test_tabs {
  play(() => {
    trial = open_trial(["Walk.", "Swim."])
    trial.rate(1, [8, 8, 8])
    trial.rate(2, [8, 5, 2])
    question = Question { ..trial.entry(0, 1).question, round: 2 }
    trial.next_round()
    expect trial.finding(1).verdict is :accepted and trial.finding(2).verdict is :open

    not_asked = "That statement isn't part of this round."
    expect trial.panelist_tab(0, "/rate/1").is_visible(not_asked)
    saving = Server.answers.save(trial.id, question, Edit.of(none, some(rated(9, "Yes."))))
    expect trial.panel[0].send(saving) fails e and e.message == not_asked

    trial.close_round()
    expect trial.panelist_tab(0, "/rate/2")
      .is_visible("No round is open, so there's nothing to rate for now.")
  })
}

test "neither the lead nor someone who has been removed can answer" {
  play(() => {
    trial = open_trial(["Walk."])
    change = Edit.of(none, some(rated(9, "Yes.")))
    saving = Server.answers.save(trial.id, trial.entry(0, 1).question, change)
    trial.remove("bo")
    expect trial.lead.send(saving) fails e and e.message == "Only a panelist can do that."
    expect trial.panel[0].send(saving) fails e and e.kind is :not_found
  })
}
