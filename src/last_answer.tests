// A panelist's latest answer to a statement, as the rating screen shows and repeats it.
import test_tabs { css }
import server/scenarios
import ../share/response { rated }
import ./helpers { Trial, open_trial }
import ./main { play }
import ./panel { seated }
import ./statements { Wording }

with scenarios

const repeat = "Use my last answer"

// Ed and Flo dissent in round 1 and skip round 2, which asks `wording`. Round 3 asks that again.
fn asked_again(wording: Wording) -> Trial {
  trial = open_trial(["Walk."], panel_size: 5)
  trial.rate(1, [8, 8, 8, 0, 1])
  trial.answer(3, 1, 1, "Too costly")
  trial.close_round()
  trial.reword(1, wording)
  trial.open_round()
  trial.rate(1, [8, 8, 8])
  trial.close_round()
  trial.lead.send(Server.statements.ask_again(trial.id, trial.statement(1).id, true))
  trial.open_round()
  trial
}

test "someone who missed a round sees their answer from the one before, and can repeat it"
    with test_tabs {
  play(() => {
    trial = asked_again("Walk.")
    tab = trial.panelist_tab(3, "/rate/1")
    expect tab.is_visible("Round 2") and tab.count(css(".histogram .mine")) == 0
    expect tab.texts(css(".own .score")) == ["1"]
    expect tab.texts(css(".own p")) == ["In round 1, you said: Too costly"]
    tab.click(repeat)
    expect tab.is_checked("Rate 1") and tab.value("Your reason") == "Too costly"
    tab.click("Save")
    expect trial.entry(3, 1).mine == rated(1, "Too costly")
  })
}

test "if that was to another wording, it's marked so and can't be repeated" with test_tabs {
  play(() => {
    tab = asked_again("Run.").panelist_tab(3, "/rate/1")
    expect tab.texts(css(".own p")) == ["In round 1, you said: Too costly"]
    expect tab.is_visible("That answer was to another wording: Walk.")
    expect not tab.is_visible(repeat) and tab.count(css(".histogram .mine")) == 0
  })
}

test "someone who has just joined has no last answer" with test_tabs {
  play(() => {
    trial = asked_again("Walk.")
    tab = seated(trial.lead, trial.id, "zed").open_tab("/studies/{trial.id}/rate/1")
    expect tab.is_visible("Round 2") and tab.count(css(".own, .histogram .mine")) == 0
    expect not tab.is_visible(repeat)
  })
}
