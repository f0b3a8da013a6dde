// Following an open round, and closing it.
import calls
import time
import server/backend { Tx, User }
import ./access
import ./panel_mail
import ./state { Closing, GroupAttendance, QuestionKey, Round, State, Study }

// How far the current panel has got. This says who has answered, and never what.
pub data Progress {
  round: Int,
  due: time.Date?,
  finished: Int = 0,
  started: Int = 0,
  not_started: Int = 0,
}

// It's none unless a round is open.
export query progress(user: User, db: State, id: Text) -> Progress? {
  Study { stage, round, .. } = access.study_to_lead(db, user, id)
  if stage is not :rating { return none }
  asked = db.asked_in(id, round)
  counts = db.panelists_of(id).map(panelist => db.answer_count(id, asked, round, panelist))
  Progress {
    round,
    due: db.round(id, round).due,
    finished: counts.count(count => count == asked.size),
    started: counts.count(count => 0 < count < asked.size),
    not_started: counts.count(count => count == 0),
  }
}

fn check_is_open(study: Study, round: Int) {
  if not study.is_round_open(round) { fail calls.invalid("Round {round} isn't open.") }
}

// Mails those who haven't finished, and returns how many that is.
export mutation remind(user: User, edit db: State, edit tx: Tx, id: Text, round: Int) -> Int {
  check_is_open(access.study_to_lead(db, user, id), round)
  saved = db.round(id, round)
  if saved.reminded is some(last) and tx.now < last + 24h {
    fail calls.invalid("You've sent a reminder in the last 24 hours.")
  }

  asked = db.asked_in(id, round)
  behind =
    db.panelists_of(id).filter(panelist => db.answer_count(id, asked, round, panelist) < asked.size)
  if behind.is_empty() { fail calls.invalid("Everyone has finished.") }
  db.rounds.put((id, round), Round { ..saved, reminded: tx.now })
  panel_mail.send(edit tx, :reminder, id, round, behind)
  behind.size
}

// The lead names the round, so that a late request can't close the one after it.
export mutation close(user: User, edit db: State, edit tx: Tx, id: Text, round: Int) {
  study = access.study_to_lead(db, user, id)
  check_is_open(study, round)
  saved = db.round(id, round)
  db.rounds.put((id, round), Round { ..saved, closing: attendance(db, id, study, tx.now) })
  db.studies.put(id, Study { ..study, stage: :reviewing })
  asked = db.questions.all().under(id).keys().filter(question => question.2 == round)
  for done, question in asked {
    invariant every earlier in asked[..done] { db.outcomes.row(earlier) is not none }
    invariant db.new_outcomes_are_true(old db)
    invariant every key: QuestionKey {
      identical(db.outcomes.row(key), (old db).outcomes.row(key))
        or (key.0 == id and key.2 == round and (old db).outcomes.row(key) is none)
    }

    db.save_outcome(question)
  }
}

fn attendance(db: State, id: Str, study: Study, now: Moment) -> Closing {
  keys = db.answers.all().under(id).keys()
  present = Set.of(keys.filter(key => key.2 == study.round).map(key => key.3))
  ever = Set.of(keys.map(key => key.3))
  groups = study.criteria.groups.map(group => {
    respondents = present.count(panelist => db.group_of(panelist, id) == group.id)
    absentees = ever.count(panelist => db.group_of(panelist, id) == group.id) - respondents
    GroupAttendance { name: group.name, respondents, dropouts: absentees }
  })

  Closing { at: now, respondents: present.size, dropouts: ever.size - present.size, groups }
}
