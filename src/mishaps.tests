// What happens between people, and when the network or the server fails.
import calls { Edit, ExportCall, Seen }
import tasks
import test_tabs { css }
import time
import server/scenarios { becomes_true, kill, start, wait }
import ../share/consensus { Tally }
import ../share/response { Response, abstention, rated }
import ./answers
import ./closing
import ./helpers { Trial, draft_trial, fill_in, grouped_trial, open_trial, patients, skip }
import ./main { play }
import ./panel
import ./results
import ./rounds
import ./sample_trials { trial_with_dropouts }
import ./studies

with scenarios

fn agreeing(trial: Trial) -> ExportCall<Response?> {
  change = Edit.of(none, some(rated(8, "Yes.")))
  Server.answers.save(trial.id, trial.entry(0, 1).question, change)
}

test "of the answers that race a Close, exactly those that were accepted are counted" {
  play(() => {
    trial = open_trial(["Walk."], panel_size: 4)
    saving = agreeing(trial)
    statuses = simulate(only: [], () => tasks.map_index(5, i => {
      if i == 2 {
        return trial.lead.post_call(Server.closing.close(trial.id, 1)).status()
      }

      trial.panel[if i < 2 { i } else { i - 1 }].post_call(saving).status()
    }))

    expect statuses[2] == 200 and statuses.all(status => status is 200 | 400)
    expect trial.finding(1).tally == Tally { agree: statuses.count(status => status == 200) - 1 }
  })
}

test "if abstentions race a Close, each counts in place of its giver's rating or not at all" {
  play(() => {
    trial = open_trial(["Walk."])
    trial.rate(1, [8, 8, 8])
    entry = trial.entry(0, 1)
    saving = Server.answers.save(trial.id, entry.question, Edit.of(entry.mine, some(abstention)))
    statuses = simulate(only: [], () => tasks.map_index(3, i => {
      if i < 2 { return trial.panel[i].post_call(saving).status() }
      trial.lead.post_call(Server.closing.close(trial.id, 1)).status()
    }))

    expect statuses[2] == 200 and statuses.all(status => status is 200 | 400)
    (found, saved) = (trial.finding(1), statuses[..2].count(status => status == 200))
    expect found.abstained == saved and found.tally == Tally { agree: 3 - saved }
  })
}

test "if a first answer races a move and an invitation, it counts in the group that its giver keeps" {
  play(() => {
    trial = grouped_trial(["Walk."], 4, 3)
    trial.rate(1, [skip, 5, 5, 5, 2, 2, 2])
    saving = agreeing(trial)
    moves = [
      Server.panel.move(trial.id, trial.seat_id("p0"), patients),
      Server.panel.invite(trial.id, "p0@example.com", patients),
    ]

    statuses = simulate(only: [], () => tasks.map_index(3, i => {
      if i == 2 { return trial.panel[0].post_call(saving).status() }
      trial.lead.post_call(moves[i]).status()
    }))

    expect statuses[2] == 200 and statuses.all(status => status is 200 | 400)
    was_moved = statuses[..2].has(200)
    expect trial.panel[0].send(Server.studies.overview(trial.id)).my_group
      == (if was_moved { "Patients" } else { "Clinicians" })
    trial.close_round()
    expect trial.finding(1).groups.map(group => group.tally.agree)
      == (if was_moved { [0, 1] } else { [1, 0] })
  })
}

test "whoever leaves while a list is being pasted stays off the panel" {
  play(() => {
    trial = draft_trial(["Walk."], panel_size: 1)
    pasting = Server.panel.invite(trial.id, "bo@example.com\nzed@example.com")
    statuses = simulate(only: [], () => tasks.map_index(2, i => {
      if i == 0 { return trial.lead.post_call(pasting).status() }
      trial.panel[0].post_call(Server.panel.leave(trial.id)).status()
    }))

    rows = trial.lead.send(Server.panel.list(trial.id))
    expect statuses[1] == 200 and statuses[0] is 200 | 400
    expect rows.filter(row => row.standing is not :left).map(row => row.email)
      == (if statuses[0] == 200 { ["zed@example.com"] } else { [] })
  })
}

test "an answer that's held up until after a rewording is refused, and the panelist is told"
    with test_tabs {
  play(() => {
    trial = open_trial(["Walk."])
    tab = trial.panelist_tab(0, "/rate/1")
    fill_in(tab, 9, "Walking is safe.")
    tab.set_network(:late_request(5s))
    tab.click("Save")
    trial.close_round()
    trial.reword(1, "Run.")
    trial.open_round()
    tab.set_network(:ok)
    expect becomes_true(
      30s,
      () => tab.has_text(css("body"), "your answer to the old wording wasn't saved"),
    )
    wait(10s)  // The page has sent it again by now, and the first copy is still on its way.
    expect trial.entry(0, 1).mine is none
  })
}

test "what was typed for an old wording isn't carried over to the new one" with test_tabs {
  play(() => {
    trial = open_trial(["Walk."])
    tab = trial.panelist_tab(0, "/rate/1")
    fill_in(tab, 9, "Walking is safe.")
    tab.hide()
    trial.close_round()
    trial.reword(1, "Run.")
    trial.open_round()
    tab.show()
    if each(false, true) { tab.reload() }
    expect becomes_true(5s, () => tab.texts(css("h2.wording")) == ["Run."])
    expect not tab.is_checked("Rate 9") and tab.value("Your reason") == ""
  })
}

test "an answer is saved once, whatever the network does" with test_tabs {
  play(() => {
    trial = open_trial(["Walk."])
    tab = trial.panelist_tab(0, "/rate/1")
    fill_in(tab, 9, "It's safe.")
    tab.set_network(each(:lost_request(1), :lost_reply(1), :repeat(5s)))
    tab.click("Save")
    wait(45s)
    expect tab.is_visible("You've finished round 1")
    trial.close_round()
    expect trial.finding(1).tally == Tally { agree: 1 }
  })
}

test "a round closes wholly and once, even if the server crashes or its disk fails" {
  play(() => {
    trial = open_trial(["Walk.", "Swim."])
    trial.rate(1, [8, 8, 8])
    trial.rate(2, [1, 2, 3])
    same_call = trial.lead.with_header("idempotency-key", "close-1")
    _ = simulate(() => same_call.post_call(Server.closing.close(trial.id, 1)))
    same_call.send(Server.closing.close(trial.id, 1))
    expect trial.finding(1).verdict is :accepted and trial.finding(2).verdict is :rejected
  })
}

test "results, flags and a panelist's own answers outlast a restart" {
  play(() => {
    trial = trial_with_dropouts()
    before = trial.panel[0].send(Server.results.history(trial.id, 1))
    kill()
    start([])
    expect trial.panel[0].send(Server.results.history(trial.id, 1)) == before
    expect before[0].finding.flag is not none and before[0].mine?.rating() == 9
  })
}

test "an abstention outlasts a restart, in its round and after it" {
  play(() => {
    trial = open_trial(["Walk."])
    trial.respond(0, 1, abstention)
    if each(false, true) { trial.close_round() }
    kill()
    start([])
    if trial.lead.send(Server.closing.progress(trial.id)) is not none { trial.close_round() }
    feedback = copy trial.panel[0].send(Server.results.history(trial.id, 1))[0]
    expect feedback.mine == abstention and feedback.finding.abstained == 1
  })
}

test "removing dissenters erases neither their ratings nor the flag" {
  play(() => {
    trial = open_trial(["Walk."], panel_size: 5)
    trial.rate(1, [8, 8, 8, 1, 1])
    for name in ["ed", "flo"] { trial.remove(name) }
    trial.next_round()
    expect trial.finding(1).tally == Tally { disagree: 2, agree: 3 }
    trial.rate(1, [8, 8, 8])
    trial.close_round()
    expect trial.finding(1).flag?.warning == :dropouts
  })
}

test "a round still takes answers after its date has passed" {
  play(() => {
    trial = draft_trial(["Walk."])
    agenda = trial.lead.send(Server.rounds.next(trial.id)).agenda
    trial.lead.send(Server.rounds.open(trial.id, Seen.of(agenda), time.Date.of(2027, 3, 1)))
    wait(72h)
    trial.answer(0, 1, 8)
    expect trial.entry(0, 1).mine?.rating() == 8
  })
}
