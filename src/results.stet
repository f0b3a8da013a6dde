// What closed rounds found. The lead and the panel see the same, apart from their own answers.
import server/backend { User }
import ../share/consensus { Criteria, Dropouts, Rating, Tally, Verdict, Warning, all_ratings }
import ./access
import ./state { Opinion, Outcome, State, Study }

// How the dropouts rated is only told when it's the reason for a warning.
pub data Flag { warning: Warning, dropouts: Dropouts }

// One round's result for one statement. `spread` is how many gave each rating, from 1 to 9.
pub data Finding {
  round: Int,
  wording: Text,
  spread: List<Int>,
  median: F64?,
  tally: Tally,
  verdict: Verdict,
  flag: Flag?,
}

// Every verdict that's shown or downloaded is made here, so none goes without its warning.
fn judge(criteria: Criteria, round: Int, wording: Str, outcome: Outcome) -> Finding {
  claim result.tally == outcome.tally() and result.verdict == criteria.verdict(result.tally)
  claim result.flag?.warning == criteria.warning(result.tally, outcome.dropouts)

  ratings = outcome.opinions.map(opinion => opinion.rating)
  tally = outcome.tally()
  Finding {
    round,
    wording,
    spread: all_ratings.map(rating => ratings.count(given => given == rating)),
    median: median(ratings),
    tally,
    verdict: criteria.verdict(tally),
    flag: criteria.warning(tally, outcome.dropouts)
      .map(warning => Flag { warning, dropouts: outcome.dropouts }),
  }
}

fn median(ratings: [Rating]) -> F64? {
  if ratings.is_empty() { return none }
  sorted = ratings.sorted()
  F64(sorted[(sorted.size - 1) / 2] + sorted[sorted.size / 2]) / 2.0
}

// Each closed round's finding about a statement, oldest first.
pub fn findings(db: State, id: Str, study: Study, statement_id: Str) -> List<Finding> {
  outcomes = db.outcomes.all().under((id, statement_id)).to_list()
  outcomes.map(((key, outcome)) => judge(study.criteria, key.2, db.wording_asked(key), outcome))
}

// Where a statement stands, which is what the last round to ask it found.
pub data Standing { key number: Int, finding: Finding, my_rating: Rating? }

export query standings(user: User, db: State, id: Text) -> List<Standing> {
  study = access.study_to_view(db, user, id)
  var listed = List<Standing>()
  for i, (statement_id, _) in db.statements_of(id) {
    finding = findings(db, id, study, statement_id).last() else continue
    mine = access.own_opinion(db, user, (id, statement_id, finding.round))
    listed.push(Standing { number: i + 1, finding, my_rating: mine?.rating })
  }

  listed
}

// `reasons` are everyone's, unsigned, and include the user's own.
pub data Feedback { finding: Finding, reasons: List<Opinion>, mine: Opinion? }

// Each closed round that asked a statement, newest first. A statement that's still to be asked
// looks just like one that doesn't exist.
export query history(user: User, db: State, id: Text, number: Int) -> List<Feedback> {
  study = access.study_to_view(db, user, id)
  if number < 1 { return [] }
  (statement_id, _) = db.statements_of(id).get(number - 1) else return []
  db.outcomes.all()
    .under((id, statement_id))
    .reversed()
    .to_list()
    .map(((key, outcome)) => Feedback {
      finding: judge(study.criteria, key.2, db.wording_asked(key), outcome),
      reasons: outcome.opinions,
      mine: access.own_opinion(db, user, key),
    })
}
