import test_tabs { css }
import server/scenarios { becomes_true, wait }
import ./account_helpers { joined, signed_in }
import ./helpers { Trial, draft_trial, open_trial }
import ./main { play }

with scenarios

test "a new study is listed for its lead, newest first, and for nobody else" with test_tabs {
  play(() => {
    tab = signed_in("admin").open_tab("/")
    for title in ["Falls", "Sleep"] {
      tab.click("New study")
      tab.type("Title", title)
      tab.click("Create study")
      tab.click("Consensus Rounds")
    }

    expect tab.texts(css(".study-card h2")) == ["Sleep", "Falls"]
    expect joined("bo").send(Server.studies.mine()).is_empty()
  })
}

test "an ordinary member can't start a study" with test_tabs {
  play(() => {
    bo = joined("bo")
    expect not bo.open_tab("/").is_visible("New study")
    expect bo.send(Server.studies.create(Plan { title: "Falls" })) fails e and e.kind is :forbidden
  })
}

test "the lead sets the threshold, and is told if it's no majority" with test_tabs {
  play(() => {
    tab = signed_in("admin").open_tab("/new")
    tab.type("Title", "Falls")
    tab.type("Agreement threshold (%)", "50")
    tab.click("Create study")
    expect tab.is_visible("Choose a whole percentage from 51 to 100.")
    tab.type("Agreement threshold (%)", "70")
    tab.click("Create study")
    expect tab.has_text(css(".method"), "at least 70% of its ratings are 7 to 9")

    tab.click("Settings")
    tab.type("Agreement threshold (%)", "80")
    tab.type("Fewest ratings", "5")
    tab.click("Save")
    tab.click("Overview")
    expect tab.has_text(css(".method"), "at least 80% of its ratings are 7 to 9")
    expect tab.has_text(css(".method"), "fewer than 5 ratings")
  })
}

test "a stale form doesn't overwrite a newer plan" {
  play(() => {
    (lead, first) = (signed_in("admin"), Plan { title: "Falls" })
    id = lead.send(Server.studies.create(first))
    _ = lead.send(Server.studies.revise(id, Edit.of(first, Plan { title: "Sleep" })))
    expect lead.send(Server.studies.revise(id, Edit.of(first, Plan { title: "Diet" }))) fails e
      and e.code == "changed_elsewhere"
  })
}

fn rewrite(trial: Trial, title: Title, briefing: Briefing) {
  change = Edit.of(trial.plan(), Plan { title, briefing })
  _ = trial.lead.send(Server.studies.revise(trial.id, change))
}

test "the briefing only changes in a draft or between rounds, and the title at any time" {
  play(() => {
    trial = draft_trial(["Walk."])
    rewrite(trial, "Falls", "Rate for care homes.")
    trial.open_round()
    expect rewrite(trial, "Trips", "Rate for hospitals; 1 means agree.") fails e
      and e.message == "The briefing can't change while round 1 is open, so nothing was saved."
    expect trial.plan() == Plan { title: "Falls", briefing: "Rate for care homes." }
    rewrite(trial, "Trips", "Rate for care homes.")
    expect trial.plan().title == "Trips"

    trial.close_round()
    rewrite(trial, "Trips", "Rate for hospitals.")
    trial.finish()
    expect rewrite(trial, "Slips", "") fails e
      and e.message
        == "The briefing can't change once the study has finished, so nothing was saved."
    rewrite(trial, "Tumbles", "Rate for hospitals.")
    expect trial.plan() == Plan { title: "Tumbles", briefing: "Rate for hospitals." }
  })
}

test "a briefing from an old screen is refused, and the form then shows the saved one as fixed"
    with test_tabs {
  play(() => {
    trial = draft_trial(["Walk."])
    rewrite(trial, "Falls", "Rate for care homes.")
    tab = trial.lead_tab("/settings")
    tab.type("Title", "Trips")
    tab.type("Briefing for the panel", "Rate for hospitals.")
    trial.open_round()
    wait(each(0s, 5s))  // The screen may or may not have heard of that.
    tab.click("Save")
    expect tab.is_visible("The briefing can't change while round 1 is open, so nothing was saved.")
    expect trial.plan() == Plan { title: "Falls", briefing: "Rate for care homes." }

    expect becomes_true(5s, () => tab.is_disabled("Briefing for the panel"))
    expect tab.value("Briefing for the panel") == "Rate for care homes."
    expect tab.texts(css(".unsaved-briefing .written")) == ["Rate for hospitals."]
    if each(false, true) {
      tab.reload()
      tab.type("Title", "Trips")  // A reload doesn't always put back what was typed.
    } else {
      tab.click("Discard that change")
    }

    tab.click("Save")
    expect trial.plan() == Plan { title: "Trips", briefing: "Rate for care homes." }
  })
}

test "the form says why the briefing is fixed, and frees it between rounds" with test_tabs {
  play(() => {
    trial = open_trial(["Walk."])
    tab = trial.lead_tab("/settings")
    expect tab.is_disabled("Briefing for the panel") and tab.count(css(".unsaved-briefing")) == 0
    expect tab.is_visible(
      "The briefing is fixed until round 1 closes, so that everyone rates under the same one."
    )

    trial.close_round()
    expect becomes_true(5s, () => not tab.is_disabled("Briefing for the panel"))
    expect tab.is_disabled("Agreement threshold (%)")
    tab.type("Briefing for the panel", "Rate for hospitals.\nThank you.")
    tab.click("Save")

    trial.finish()
    expect becomes_true(5s, () => tab.is_disabled("Briefing for the panel"))
    expect tab.is_visible("The briefing is fixed, since the study has finished.")
    tab.type("Title", "Trips")
    tab.click("Save")
    expect trial.plan() == Plan { title: "Trips", briefing: "Rate for hospitals.\nThank you." }
  })
}

test "a panelist's home screen says how much is waiting for them" with test_tabs {
  play(() => {
    trial = open_trial(["Walk.", "Swim.", "Nap."])
    trial.rate(2, [8])
    tab = trial.panel[0].open_tab("/")
    expect tab.texts(css(".study-card strong")) == ["2 statements to rate"]
    expect trial.lead.send(Server.studies.mine())[0].unanswered == 0
    trial.close_round()
    expect becomes_true(5s, () => tab.count(css(".study-card strong")) == 0)
  })
}

test "a draft can be deleted" with test_tabs {
  play(() => {
    trial = draft_trial(["Walk."])
    tab = trial.lead_tab("/settings")
    tab.click("Delete this study")
    tab.click("Delete")
    expect tab.address() == "/" and tab.count(css(".study-card")) == 0
    expect trial.panel[0].send(Server.studies.mine()).is_empty()
  })
}

test "a study that has started can't be deleted" {
  play(() => {
    trial = open_trial(["Walk."])
    expect trial.lead.send(Server.studies.delete(trial.id)) fails e
      and e.message.contains("has started")
  })
}

test "a panel sees the name that its lead has chosen" with test_tabs {
  play(() => {
    trial = draft_trial(["Walk."])
    tab = trial.lead.open_tab("/account")
    tab.type("Your name", "Maya Lindqvist")
    tab.click("Save name")
    expect trial.panelist_tab(0).has_text(css(".study-header"), "Led by Maya Lindqvist")
  })
}
