// The mail that tells panelists what's wanted of them. Each gets their own, so none sees another's
// address.
import json { Json }
import smtp
import server/backend { Tx }
import server/jobs
import server/mail
import ./account
import ./mail_settings { Mailer }
import ./state { database, State, Study }

pub type Occasion = seated | round_opened | reminder | study_finished

Occasion is Json { is_saved = true }

data Notice { occasion: Occasion, study_id: Text, round: Int, panelist_id: Text }

Notice is Json { is_saved = true }

data Notices {}

Notices is jobs.Queue {
  name = "notices"
  Value = Notice
}

// Queues the mail as part of a change, so that it goes only if that's saved.
pub fn send(edit tx: Tx, occasion: Occasion, study_id: Str, round: Int, panelist_ids: [Text]) {
  for panelist_id in panelist_ids {
    Notices {}.add(edit tx, study_id, Notice { occasion, study_id, round, panelist_id })
  }
}

// Runs until the server stops. `account_mail.send_links` logs what's wrong with the settings.
pub fn deliver_queued() {
  (mailer, site_url) = (mail_settings.mailer(), mail_settings.site_url()) catch _ { return }
  Notices {}.run_calls(database, :one_peer, job => deliver(mailer, site_url, job.value))
}

fn deliver(mailer: Mailer, site_url: Href, notice: Notice) {
  db = database.state()
  study = db.studies.get(notice.study_id) else return
  member = database.members().get(notice.panelist_id) else return
  if member.disabled or not is_still_wanted(db, study, notice) { return }
  address = smtp.Address.parse_international(member.name) else return

  link: Href = "{site_url}/studies/{notice.study_id}"
  hint = if member.invited {
    "\nFirst choose a password, with the link in our other email.\n"
  } else {
    ""
  }

  message = smtp.Mail {
    sender: smtp.Mailbox { name: "Consensus Rounds", address: mailer.sender },
    to: [smtp.Mailbox { name: "", address }],
    subject: "{headline(notice)}: {study.title.words().list().join(" ")}",
    text: "{body(db, study, notice)}\n\n{link}\n{hint}",
  }

  with mail.Transport = mailer.relay { jobs.require_sent(mail.try_send("", message)) }
}

// A mail may wait for days if the relay is down.
fn is_still_wanted(db: State, study: Study, notice: Notice) -> Bool {
  db.is_on_panel(notice.panelist_id, notice.study_id)
    and (study.is_round_open(notice.round) or notice.occasion is :seated | :study_finished)
}

fn headline(notice: Notice) -> Text {
  match notice.occasion {
    :seated => "You're invited to an expert panel"
    :round_opened => "Round {notice.round} is open"
    :reminder => "A reminder about round {notice.round}"
    :study_finished => "The results are in"
  }
}

fn body(db: State, study: Study, notice: Notice) -> Text {
  lead = account.name_of(db, study.lead_id)
  match notice.occasion {
    :seated => {
      var text = "{lead} invites you to join the expert panel for “{study.title}”."
      if not study.briefing.is_blank() { text.add("\n\n{study.briefing}") }
      if study.stage is :rating { text.add("\n\nRound {study.round} is open now.") }
      text
    }
    :round_opened | :reminder => {
      round = db.round(notice.study_id, notice.round)
      var text = "{lead} asks for your ratings in round {notice.round} of “{study.title}”."
      if round.due is some(day) { text.add(" Please finish by {day}.") }
      if not round.note.is_blank() { text.add("\n\n{round.note}") }
      text
    }
    :study_finished => "{lead} has finished “{study.title}”. Thank you for taking part."
  }
}
