// Opening a study's next round, or finishing the study.
import calls { Seen }
import time
import server/backend { Tx, User }
import ../share/consensus { Criteria }
import ./access
import ./groups
import ./panel_mail
import ./state { QuestionKey, Round, State, Study }

pub type Note = state.Note

pub fn check_between_rounds(study: Study) {
  if study.stage is :rating {
    fail calls.invalid("That has to wait until round {study.round} has closed.")
  }

  if study.stage is :finished { fail calls.invalid("This study has finished.") }
}

pub data AgendaItem { key id: Text, wording: state.Wording }

// What the next round will ask, and how it will be judged. The lead commits to that by opening it.
pub data Agenda { round: Int, criteria: Criteria, items: List<AgendaItem> }

// `obstacle` says why the round can't open yet.
pub data NextRound { agenda: Agenda, panel_size: Int, obstacle: Text? }

fn plan_next(db: State, id: Str, study: Study) -> NextRound {
  claim every item in result.agenda.items {
    db.statements.row((id, item.id))?.wording == item.wording
  }

  claim every item in result.agenda.items {
    not db.is_settled(id, study, item.id) or db.is_flagged(id, study, item.id)
  }

  claim every statement_id: Text {
    if db.statements.row((id, statement_id)) is not none
        and not db.is_settled(id, study, statement_id) {
      any item in result.agenda.items { item.id == statement_id }
    }
  }

  items = db.statements_of(id)
    .filter(row => {
      not db.is_settled(id, study, row.id)
        or (row.statement.again_in == study.round + 1 and db.is_flagged(id, study, row.id))
    })
    .map(row => AgendaItem { id: row.id, wording: row.statement.wording })
  panel = db.panelists_of(id).map(panelist => db.group_of(panelist, id))
  (panel_size, shortfalls) = (panel.size, groups.shortfalls(study.criteria, panel))
  obstacle: Text? = if items.is_empty() {
    "No statement is waiting to be rated."
  } else if not shortfalls.is_empty() {
    shortfalls.join(" ")
  } else if panel_size < study.criteria.quorum {
    "The panel needs at least {study.criteria.quorum} people, since no fewer can settle a statement."
  } else {
    none
  }

  NextRound {
    agenda: Agenda { round: study.round + 1, criteria: study.criteria, items },
    panel_size,
    obstacle,
  }
}

export query next(user: User, db: State, id: Text) -> NextRound {
  plan_next(db, id, access.study_to_lead(db, user, id))
}

export mutation open(
  user: User,
  edit db: State,
  edit tx: Tx,
  id: Text,
  seen: Seen<Agenda>,
  due: time.Date? = none,
  note: Note = "",
) {
  study = access.study_to_lead(db, user, id)
  if study.stage is :rating { fail calls.invalid("Round {study.round} is already open.") }
  check_between_rounds(study)
  NextRound { agenda, obstacle, .. } = plan_next(db, id, study)
  seen.check_unchanged(agenda)
  if obstacle is some(reason) { fail calls.invalid(reason) }

  // The last place on Earth to finish a day is twelve hours behind UTC.
  if due is some(day) and day < time.date(tx.now - 12h) {
    fail calls.invalid("That date has already passed.", field: "due")
  }

  round = study.round + 1
  db.studies.put(id, Study { ..study, stage: :rating, round })
  db.rounds.insert((id, round), Round { opened: tx.now, due, note })
  for done, item in agenda.items {
    invariant every asked in agenda.items[..done] {
      db.questions.row((id, asked.id, round)) is not none
    }

    invariant every key: QuestionKey {
      identical(db.questions.row(key), (old db).questions.row(key))
        or (key.0 == id and any asked in agenda.items { asked.id == key.1 })
    }

    db.questions.insert((id, item.id, round), item.wording)
  }

  panel_mail.send(edit tx, :round_opened, id, round, db.panelists_of(id))
}

// `round` is the last one that the lead knew of.
export mutation finish(user: User, edit db: State, edit tx: Tx, id: Text, round: Int) {
  study = access.study_to_lead(db, user, id)
  check_between_rounds(study)
  if study.stage is :draft {
    fail calls.invalid("A study can't finish before its first round.")
  }

  if study.round != round {
    fail calls.invalid("Round {study.round} has been held since. Look at its results first.")
  }

  db.studies.put(id, Study { ..study, stage: :finished })
  panel_mail.send(edit tx, :study_finished, id, round, db.panelists_of(id))
}
