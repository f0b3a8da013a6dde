import calls { Edit }
import test_tabs { css }
import server/scenarios
import ./helpers { draft_trial, open_trial }
import ./main { play }
import ./statements
import ./studies { Plan }

with scenarios

test "the lead opens the first round, but not with a date that has passed" with test_tabs {
  play(() => {
    tab = draft_trial(["Walk.", "Swim."]).lead_tab()
    expect tab.is_visible("It will put 2 statements to 3 panelists.")
    tab.type("Ask for answers by (optional)", "2027-02-27")
    tab.click("Open round 1")
    tab.click("Open it")
    expect tab.has_text(css("form"), "That date has already passed.")

    tab.type("Ask for answers by (optional)", "2027-03-01")
    tab.click("Open round 1")
    tab.click("Open it")
    expect tab.is_visible("Round 1 is open")
    tab.click("Settings")
    expect tab.is_disabled("Agreement threshold (%)")
  })
}

test "a round doesn't open with too small a panel to settle anything" with test_tabs {
  play(() => {
    trial = draft_trial(["Walk."], panel_size: 2)
    tab = trial.lead_tab()
    expect tab.is_visible("Invite the panel. It has 2 so far, and needs at least 3.")
    expect not tab.is_visible("Open round 1")
    expect trial.open_round() fails e and e.message.contains("at least 3 people")
  })
}

test "a round doesn't open with statements that the lead hasn't seen" {
  play(() => {
    trial = draft_trial(["Walk."])
    seen = trial.lead.send(Server.rounds.next(trial.id)).agenda
    trial.lead.send(Server.statements.add(trial.id, "Swim."))
    expect trial.lead.send(Server.rounds.open(trial.id, Seen.of(seen))) fails e
      and e.code == "changed_elsewhere"
  })
}

test "while a round is open, its threshold and its statements can't change" {
  play(() => {
    trial = open_trial(["Walk.", "Swim."])
    (id, lead, item) = (copy trial.id, copy trial.lead, trial.statement(1))
    plan = Plan { title: "Falls" }
    lowered = Edit.of(plan, Plan { ..plan, criteria: Criteria { threshold: 60 } })
    expect lead.send(Server.studies.revise(id, lowered)) fails e
      and e.message.contains("were fixed")

    must_wait = "That has to wait until round 1 has closed."
    rewording = Server.statements.reword(id, item.id, Edit.of(item.wording, "Run."))
    expect lead.send(rewording) fails e and e.message == must_wait
    expect lead.send(Server.statements.add(id, "Run.")) fails e and e.message == must_wait
    expect lead.send(Server.statements.remove(id, Seen.of(item))) fails e and e.message == must_wait
    expect lead.send(Server.statements.move(id, item.id, none)) fails e and e.kind is :invalid
    expect trial.open_round() fails e and e.message == "Round 1 is already open."
  })
}

test "the lead's date and note reach the panel" with test_tabs {
  play(() => {
    trial = draft_trial(["Walk."])
    tab = trial.lead_tab()
    tab.type("Ask for answers by (optional)", "2027-03-09")
    tab.type("Note to the panel (optional)", "Think of winter too.")
    tab.click("Open round 1")
    tab.click("Open it")
    expect tab.has_text(css(".next-step"), "You asked for answers by March 9, 2027.")

    panelist = trial.panelist_tab(0)
    expect panelist.has_text(css(".next-step"), "Please finish by March 9, 2027.")
    expect panelist.is_visible("Think of winter too.")
  })
}

test "a draft can't finish, and there's no report until round 1 has closed" with test_tabs {
  play(() => {
    trial = draft_trial(["Walk."])
    no_report = "There will be a report when the first round has closed."
    expect trial.finish() fails e and e.message == "A study can't finish before its first round."
    expect trial.lead_tab("/report").is_visible(no_report)
    trial.open_round()
    expect trial.lead_tab("/report").is_visible(no_report)
    trial.close_round()
    tab = trial.lead_tab("/report")
    expect tab.is_visible("Still open (1)") and not tab.is_visible(no_report)
  })
}
