import calls { Edit }
import test_tabs { css }
import server/scenarios
import ../share/response { rated }
import ./answers
import ./helpers { open_trial, skip }
import ./main { play }
import ./panel
import ./report
import ./results
import ./rounds

with scenarios

test "the lead sees how far the panel has got, and closes the round" with test_tabs {
  play(() => {
    trial = open_trial(["Walk.", "Swim."], panel_size: 6)
    trial.rate(1, [8, 8, 8, skip, skip, 8])
    trial.rate(2, [2, skip, skip, skip, skip, 2])
    trial.leave([5])
    tab = trial.lead_tab()
    expect tab.is_visible("1 of 5 have finished round 1")
    expect tab.has_text(css(".next-step"), "2 partway through, and 2 yet to start.")
    tab.click("See who")
    expect tab.texts(css("tbody td:nth-child(4)"))
      == ["2 of 2", "1 of 2", "1 of 2", "0 of 2", "0 of 2", "2 of 2"]

    tab.click("Overview")
    tab.click("Close round 1")
    expect tab.has_text(css("dialog"), "4 panelists haven't finished.")
    tab.click("Close it")
    expect tab.is_visible("It will put 1 statement to 5 panelists.")
  })
}

test "the next round asks only what's unsettled, under its old number" {
  play(() => {
    trial = open_trial(["Walk.", "Swim.", "Fast.", "Nap."])
    trial.rate(1, [7, 8, 9])
    trial.rate(2, [7, 8, 6])
    trial.rate(3, [1, 2, 3])
    trial.rate(4, [9, 9, skip])
    trial.next_round()
    entries = trial.panel[0].send(Server.answers.sheet(trial.id)).entries
    expect entries.map(entry => (entry.number, entry.mine is none)) == [(2, true), (4, true)]
  })
}

test "an answer or a Close from an earlier round is refused" {
  play(() => {
    trial = open_trial(["Walk."])
    change = Edit.of(none, some(rated(9, "Yes.")))
    late = Server.answers.save(trial.id, trial.entry(0, 1).question, change)
    trial.close_round()
    if each(false, true) { trial.open_round() }
    expect trial.panel[0].send(late) fails e
      and e.message == "Round 1 has closed, so that answer wasn't saved."
    expect trial.lead.send(Server.closing.close(trial.id, 1)) fails e
      and e.message == "Round 1 isn't open."
  })
}

test "a study finishes only between rounds, and then has no more" with test_tabs {
  play(() => {
    trial = open_trial(["Walk."])
    finishing = Server.rounds.finish(trial.id, 1)
    expect trial.lead.send(finishing) fails e and e.message.contains("until round 1 has closed")
    trial.next_round()
    trial.close_round()
    expect trial.lead.send(finishing) fails e and e.message.contains("Round 2 has been held")

    tab = trial.lead_tab()
    tab.click("Finish the study")
    tab.click("Finish")
    expect tab.is_visible("Finished after 2 rounds")
    expect trial.open_round() fails e and e.message == "This study has finished."
    expect trial.lead.send(Server.panel.invite(trial.id, "zed@example.com")) fails e
      and e.message == "This study has finished."
  })
}

test "a finished study's panelists can still leave or be removed, and its record stays" {
  play(() => {
    trial = open_trial(["Walk."])
    trial.rate(1, [8, 8, 8])
    trial.close_round()
    trial.finish()
    (figures, finding) = (trial.lead.send(Server.report.rounds(trial.id)), trial.finding(1))

    trial.leave([0])
    trial.remove("cy")
    expect trial.panel[each(0, 1)].send(Server.results.standings(trial.id)) fails e
      and e.kind is :not_found
    expect trial.lead.send(Server.report.rounds(trial.id)) == figures
      and trial.finding(1) == finding
  })
}
