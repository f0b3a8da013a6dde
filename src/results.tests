import test_tabs { css }
import server/scenarios
import ./helpers { open_trial }
import ./main { play }

with scenarios

expect median([9, 1, 4]) == 4.0
expect median([9, 1, 4, 7]) == 5.5
expect median([]) is none

test "a panelist rates again beside the spread, the unsigned reasons and their own answer"
    with test_tabs {
  play(() => {
    trial = open_trial(["Walk."], panel_size: 4)
    trial.answer(0, 1, 8, "It's free.")
    trial.answer(1, 1, 2, "Ice is a risk.")
    trial.answer(2, 1, 8, "Good evidence.")
    trial.answer(3, 1, 5, "It depends.")
    expect trial.panel[0].send(Server.results.history(trial.id, 1)).is_empty()
    trial.next_round()

    tab = trial.panelist_tab(1, "/rate/1")
    expect tab.is_visible("2 of 4 (50%) agreed and 1 disagreed. It takes 3 on one side.")
    expect tab.is_visible("Median 6.5")
    expect tab.texts(css(".histogram .count")) == ["", "1", "", "", "1", "", "", "2", ""]
    expect tab.texts(css(".histogram .tick")) == ["1", "You", "3", "4", "5", "6", "7", "8", "9"]
    expect tab.attribute(css(".histogram li:nth-child(5) .bar"), "style")?.contains("40px") == true
    expect tab.texts(css(".histogram .thirds span")) == ["1 disagree", "1 unsure", "2 agree"]
    expect tab.texts(css(".own p")) == ["You said: Ice is a risk."]
    expect tab.texts(css(".reasons p"))
      == ["Ice is a risk.", "It depends.", "Good evidence.", "It's free."]

    tab.click("Use my last answer")
    tab.click("Save")
    expect trial.entry(1, 1).mine == Opinion { rating: 2, reason: "Ice is a risk." }
  })
}

test "how dropouts rated is only sent when it undoes an agreement" {
  play(() => {
    trial = open_trial(["Walk.", "Swim."], panel_size: 5)
    trial.rate(1, [8, 8, 8, 2, 5])
    trial.rate(2, [8, 2, 8, 8, 2])
    trial.next_round()
    for number in [1, 2] { trial.rate(number, [8, 8, 8]) }
    trial.close_round()

    latest =
      [1, 2].map(number => trial.panel[0].send(Server.results.history(trial.id, number))[0].finding)
    dropouts = Dropouts { last_ratings: Tally { disagree: 1, unsure: 1 } }
    expect latest[0].verdict is :accepted
      and latest[0].flag == Flag { warning: :dropouts, dropouts }
    expect latest[1].verdict is :accepted and latest[1].flag is none
  })
}
