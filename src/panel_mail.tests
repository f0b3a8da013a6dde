import calls { Seen }
import test_tabs { css }
import time
import server/scenarios { checkpoint, set_peer, wait }
import ./account_helpers { joined, last_mail, mail_counts }
import ./closing
import ./helpers { draft_trial, open_trial, seated }
import ./main { play }
import ./panel
import ./rounds

with scenarios

test "opening a round mails each panelist its date, its note and a link" {
  play(() => {
    trial = draft_trial(["Walk."], panel_size: 4)
    trial.leave([3])
    wait(1m)
    (since, agenda) = (checkpoint(), trial.lead.send(Server.rounds.next(trial.id)).agenda)
    trial.lead.send(
      Server.rounds.open(trial.id, Seen.of(agenda), time.Date.of(2027, 3, 9), "Thanks!")
    )
    expect mail_counts(since, ["bo", "cy", "di", "ed"]) == [1, 1, 1, 0]
    expect last_mail(since, "bo").lines().filter(line => not line.is_empty()) == [
      "Admin asks for your ratings in round 1 of “Falls”. Please finish by 2027-03-09.",
      "Thanks!",
      "https://app.example/studies/{trial.id}",
    ]
  })
}

test "only someone who has no password is told to choose one first" {
  play(() => {
    trial = draft_trial(["Walk."], panel_size: 2)
    trial.lead.send(Server.panel.invite(trial.id, "di@example.com"))
    wait(1m)
    since = checkpoint()
    trial.open_round()
    expect mail_counts(since, ["bo", "cy", "di"]) == [1, 1, 1]
    hint = "First choose a password, with the link in our other email."
    expect ["bo", "cy", "di"].map(name => last_mail(since, name).contains(hint))
      == [false, false, true]
  })
}

test "a member who is seated during a round is told of it once" {
  play(() => {
    (trial, _) = (open_trial(["Walk."]), joined("zed"))
    since = checkpoint()
    for _ in 0..2 {
      trial.lead.send(Server.panel.invite(trial.id, "zed@example.com"))
    }

    expect mail_counts(since, ["zed"]) == [1]
    expect last_mail(since, "zed")
      .contains("Admin invites you to join the expert panel for “Falls”.")
    expect last_mail(since, "zed").contains("Round 1 is open now.")
  })
}

test "a reminder goes to those who haven't finished, at most once a day" with test_tabs {
  play(() => {
    trial = open_trial(["Walk.", "Swim."])
    trial.rate(1, [8, 8])
    trial.rate(2, [8])
    wait(1m)
    (since, tab) = (checkpoint(), trial.lead_tab())
    tab.click("Send a reminder")
    expect tab.is_visible("A reminder is on its way to 2 panelists.")
    expect mail_counts(since, ["bo", "cy", "di"]) == [0, 1, 1]
    tab.close()

    wait(23h)
    expect trial.lead.send(Server.closing.remind(trial.id, 1)) fails e
      and e.message.contains("24 hours")
    wait(1h)
    expect trial.lead.send(Server.closing.remind(trial.id, 1)) == 2
  })
}

test "once everyone has finished there's no reminder, and asking for one doesn't use up the day's"
    with test_tabs {
  play(() => {
    trial = open_trial(["Walk.", "Swim."])
    for number in [1, 2] { trial.rate(number, [8, 5, 2]) }
    wait(1m)
    (since, tab) = (checkpoint(), trial.lead_tab())
    expect tab.is_visible("3 of 3 have finished round 1") and not tab.is_visible("Send a reminder")
    tab.click("Close round 1")
    expect tab.has_text(css("dialog"), "Everyone has finished.")

    reminding = Server.closing.remind(trial.id, 1)
    expect trial.lead.send(reminding) fails e and e.message == "Everyone has finished."
    expect mail_counts(since, ["bo", "cy", "di"]) == [0, 0, 0]

    _ = seated(trial.lead, trial.id, "ed")
    wait(1m)
    since_seated = checkpoint()
    expect trial.lead.send(reminding) == 1
    expect mail_counts(since_seated, ["bo", "cy", "di", "ed"]) == [0, 0, 0, 1]
  })
}

test "mail that waited for the relay isn't sent to someone who has left, or for a closed round" {
  play(() => {
    trial = draft_trial(["Walk."], panel_size: 4)
    wait(1m)
    set_peer("smtp", :down)
    trial.open_round()
    trial.next_round()
    trial.leave([3])
    wait(1m)
    since = checkpoint()
    set_peer("smtp", :ok)
    wait(10m)
    expect mail_counts(since, ["bo", "ed"]) == [1, 0]
    expect last_mail(since, "bo").contains("in round 2")
  })
}

test "the panel is thanked when the study finishes" {
  play(() => {
    trial = open_trial(["Walk."])
    trial.close_round()
    wait(1m)
    since = checkpoint()
    trial.finish()
    expect mail_counts(since, ["bo"]) == [1]
      and last_mail(since, "bo").contains("has finished “Falls”")
  })
}
