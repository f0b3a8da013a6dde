// A panelist's latest answer to a statement, as the rating screen shows and repeats it.
import test_tabs { BrowserTab, css }
import server/scenarios
import ../share/consensus { Rating }
import ../share/response { Response, rated }
import ./helpers { Trial, Turn, abstain, draft_trial, open_trial, response_for, seated, skip }
import ./main { play }
import ./statements { Wording }

with scenarios

const repeat = "Use my last answer"

// Ed and Flo dissent in round 1 and skip round 2, which asks `wording`. Round 3 asks that again.
fn asked_again(wording: Wording) -> Trial {
  trial = open_trial(["Walk."], panel_size: 5)
  trial.rate(1, [8, 8, 8, skip, 1])
  trial.answer(3, 1, 1, "Too costly")
  trial.close_round()
  trial.reword(1, wording)
  trial.open_round()
  trial.rate(1, [8, 8, 8])
  trial.close_round()
  trial.ask_again(1)
  trial.open_round()
  trial
}

test "someone who missed a round sees their answer from the one before, and can repeat it"
    with test_tabs {
  play(() => {
    trial = asked_again("Walk.")
    tab = trial.panelist_tab(3, "/rate/1")
    expect tab.is_visible("Round 2") and tab.count(css(".histogram .mine")) == 0
    expect tab.texts(css(".own .score")) == ["1"]
    expect tab.texts(css(".own p")) == ["In round 1, you said: Too costly"]
    tab.click(repeat)
    expect tab.is_checked("Rate 1") and tab.value("Your reason") == "Too costly"
    tab.click("Save")
    expect trial.entry(3, 1).mine == rated(1, "Too costly")
  })
}

test "if that was to another wording, it's marked so and can't be repeated" with test_tabs {
  play(() => {
    tab = asked_again("Run.").panelist_tab(3, "/rate/1")
    expect tab.texts(css(".own p")) == ["In round 1, you said: Too costly"]
    expect tab.is_visible("That answer was to another wording: Walk.")
    expect not tab.is_visible(repeat) and tab.count(css(".histogram .mine")) == 0
  })
}

test "someone who has just joined has no last answer" with test_tabs {
  play(() => {
    trial = asked_again("Walk.")
    tab = seated(trial.lead, trial.id, "zed").open_tab("/studies/{trial.id}/rate/1")
    expect tab.is_visible("Round 2") and tab.count(css(".own, .histogram .mine")) == 0
    expect not tab.is_visible(repeat)
  })
}

data PlannedRound { wording: Wording, turn: Turn }
data Given { round: Int, wording: Wording, response: Response }

fn any_turn(rating: Rating) -> Turn { each(skip, abstain, Turn(rating)) }
fn any_wording() -> Wording { each(Wording("Walk."), "Run.") }

// `latest` is the last answer that the panelist gave before `round`, which asks `wording`.
fn check_screen(tab: BrowserTab, round: Int, wording: Str, latest: Given?) {
  given = latest else {
    expect tab.count(css(".own, .histogram .mine")) == 0 and not tab.is_visible(repeat)
    return
  }

  (rating, is_recent) = (given.response.rating(), given.round == round - 1)
  expect tab.texts(css(".own .score")) == [rating.map(it => "{it}") else "–"]
  expect tab.has_text(css(".own"), if rating is none { "abstained" } else { given.response.reason })
  expect tab.count(css(".histogram .mine"))
    == (if is_recent and rating is not none { 1 } else { 0 })
  if is_recent {
    expect tab.is_visible("Round {given.round}")
    expect tab.screen().contains("were of the old wording") == (given.wording != wording)
  } else {
    expect tab.has_text(css(".own"), "In round {given.round},")
    expect tab.screen().contains("was to another wording") == (given.wording != wording)
  }

  expect tab.is_visible(repeat) == (given.wording == wording)
  if given.wording == wording {
    tab.click(repeat)
    expect tab.is_checked(rating.map(it => "Rate {it}") else "Outside my expertise")
    expect rating is none or tab.value("Your reason") == given.response.reason
  }
}

test "whichever rounds someone missed, and however it was reworded, they see their latest answer"
    with test_tabs {
  set_time_limit(2m)
  play(() => {
    plan = [
      PlannedRound { wording: "Walk.", turn: any_turn(1) },
      PlannedRound { wording: any_wording(), turn: any_turn(2) },
      PlannedRound { wording: any_wording(), turn: skip },
      PlannedRound { wording: "Walk.", turn: skip },
    ]

    trial = draft_trial(["Walk."])
    var latest: Given? = none
    for i, planned in plan {
      (round, wording) = (i + 1, planned.wording)
      trial.reword(1, wording)
      trial.open_round()
      check_screen(trial.panelist_tab(0, "/rate/1"), round, wording, latest)
      trial.answer(1, 1, 9, "Someone else's.")
      if response_for(planned.turn, reason: "Reason {round}.") is some(response) {
        trial.respond(0, 1, response)
        latest = Given { round, wording, response }
      }

      trial.close_round()
    }
  })
}
