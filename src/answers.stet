// A panelist's own answers in the open round.
import calls { Edit }
import time
import server/backend { User }
import server/private_rows { Private }
import ../share/response { Response, abstention }
import ./access
import ./state { Answer, Content, Reason, State, Study }

pub type Opinion = state.Opinion

// What a screen asked. It comes back with the answer, so that an old screen can be told apart.
pub data Question { statement_id: Text, round: Int, wording: state.Wording }

pub data Entry { key number: Int, question: Question, mine: Response? }

// It has no entries unless a round is open.
pub data Sheet { entries: List<Entry> = [], due: time.Date? = none, note: Text = "" }

export query sheet(user: User, db: State, id: Text) -> Sheet {
  study = access.study_to_answer(db, user, id)
  if study.stage is not :rating { return Sheet {} }
  round = db.round(id, study.round)
  entries = numbered_questions(db, id, study.round).map(((number, question)) => Entry {
    number,
    question,
    mine: access.own_response(db, user, (id, question.statement_id, question.round)),
  })

  Sheet { entries, due: round.due, note: round.note }
}

fn numbered_questions(db: State, id: Str, round: Int) -> List<(Int, Question)> {
  db.statements_of(id).filter_map(row => {
    wording = try db.questions.get((id, row.id, round))
    some((row.number, Question { statement_id: row.id, round, wording }))
  })
}

export mutation save(
  user: User,
  edit db: State,
  id: Text,
  question: Question,
  change: Edit<Response?>,
) -> Response? {
  check_is_current(db, id, access.study_to_answer(db, user, id), question)
  Question { statement_id, round, wording } = question
  sent = change.over(access.own_response(db, user, (id, statement_id, round)))
    else fail calls.invalid("Choose a rating, and give a reason.")

  opinion = opinion_of(sent)
  db.answers.put((id, statement_id, round, user.id), Answer {
    wording,
    content: Private(user.id, Content { opinion }),
  })

  if opinion is none { abstention } else { sent }
}

fn opinion_of(sent: Response) -> Opinion? {
  claim if succeeds { (result is none) == (sent.choice is :abstain) }
  claim if succeeds and result is some(opinion) {
    sent.choice == :rate(opinion.rating) and sent.reason == opinion.reason
  }

  rating = try sent.rating()
  reason = Reason.of(sent.reason)
    else fail calls.invalid("Give a reason, in up to 1,000 characters.", field: "reason")
  Opinion { rating, reason }
}

// This only looks at what rounds have asked, so that a refusal can't hint at a rewording to come.
fn check_is_current(db: State, id: Str, study: Study, question: Question) {
  claim succeeds
    == (study.stage is :rating
      and study.round == question.round
      and db.questions.row((id, question.statement_id, study.round)) == question.wording)

  asked = db.questions.get((id, question.statement_id, study.round))
  if asked is some(wording) and wording != question.wording {
    fail calls.invalid(
      "This statement has been reworded, so your answer to the old wording wasn't saved."
    )
  }

  if not study.is_round_open(question.round) {
    fail calls.invalid("Round {question.round} has closed, so that answer wasn't saved.")
  }

  if asked is none {
    fail calls.invalid("That statement isn't part of this round.")
  }
}
