// A panelist's own answers in the open round.
import calls { Edit }
import time
import server/backend { User }
import server/private_rows { Private }
import ./access
import ./state { Answer, Content, State, Study }

pub type Opinion = state.Opinion

// What a screen asked. It comes back with the answer, so that an old screen can be told apart.
pub data Question { statement_id: Text, round: Int, wording: state.Wording }

pub data Entry { key number: Int, question: Question, mine: Opinion? }

// It has no entries unless a round is open.
pub data Sheet { entries: List<Entry> = [], due: time.Date? = none, note: Text = "" }

export query sheet(user: User, db: State, id: Text) -> Sheet {
  study = access.study_to_answer(db, user, id)
  if study.stage is not :rating { return Sheet {} }
  round = db.round(id, study.round)
  entries = numbered_questions(db, id, study.round).map(((number, question)) => Entry {
    number,
    question,
    mine: access.own_opinion(db, user, (id, question.statement_id, question.round)),
  })

  Sheet { entries, due: round.due, note: round.note }
}

fn numbered_questions(db: State, id: Str, round: Int) -> List<(Int, Question)> {
  var listed = List<(Int, Question)>()
  for i, (statement_id, _) in db.statements_of(id) {
    wording = db.questions.get((id, statement_id, round)) else continue
    listed.push((i + 1, Question { statement_id, round, wording }))
  }

  listed
}

export mutation save(
  user: User,
  edit db: State,
  id: Text,
  question: Question,
  change: Edit<Opinion?>,
) -> Opinion? {
  check_is_current(db, id, access.study_to_answer(db, user, id), question)
  Question { statement_id, round, wording } = question
  opinion = change.over(access.own_opinion(db, user, (id, statement_id, round)))
    else fail calls.invalid("Choose a rating, and give a reason.")

  db.answers.put((id, statement_id, round, user.id), Answer {
    wording,
    content: Private(user.id, Content { opinion }),
  })

  opinion
}

// This only looks at what rounds have asked, so that a refusal can't hint at a rewording to come.
fn check_is_current(db: State, id: Str, study: Study, question: Question) {
  claim succeeds
    == (study.stage is :rating
      and study.round == question.round
      and db.questions.row((id, question.statement_id, study.round)) == question.wording)

  asked = db.questions.get((id, question.statement_id, study.round))
  if asked is some(wording) and wording != question.wording {
    fail calls.invalid(
      "This statement has been reworded, so your answer to the old wording wasn't saved."
    )
  }

  if study.stage is not :rating or study.round != question.round {
    fail calls.invalid("Round {question.round} has closed, so that answer wasn't saved.")
  }

  if asked is none {
    fail calls.invalid("That statement isn't part of this round.")
  }
}
