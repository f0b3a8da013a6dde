// What closed rounds found. The lead and the panel see the same, apart from their own answers.
part results_proofs
part results_specs

import server/backend { User }
import ../share/consensus { Criteria, Dropouts, FlagKind, Rating, Tally, Verdict, all_ratings }
import ../share/response { Choice, Response }
import ./access
import ./counting { Vote, ratings_in, restored_ratings, votes_from }
import ./state { GroupOutcome, Opinion, Outcome, QuestionKey, State, Study }

// `warning` is the name under which a flag's kind is sent. How the dropouts rated is only told when
// it's the reason for a flag. In a study that has groups it never is, and the flag names those that
// raise its kind.
pub data Flag { warning: FlagKind, dropouts: Dropouts?, groups: List<Text> = [] }

// One round's result for one statement. `spread` is how many gave each rating, from 1 to 9. It has
// no `groups` if `too_few` names any. `abstained` is for the whole panel, and never for a group.
pub data Finding {
  round: Int,
  wording: Text,
  spread: List<Int>,
  median: F64?,
  tally: Tally,
  verdict: Verdict,
  flag: Flag?,
  groups: List<GroupFinding>,
  too_few: List<Text>,
  abstained: Int,
}

pub data GroupFinding {
  key name: Text,
  spread: List<Int>,
  median: F64?,
  tally: Tally,
  verdict: Verdict,
}

// Every verdict that's shown or downloaded is made here, so none goes without its flag.
pub fn judge(criteria: Criteria, round: Int, wording: Str, outcome: Outcome) -> Finding {
  claim result.round == round and result.wording == wording
  claim is_judgment_of(result, criteria, outcome)
  claim result.flag?.warning == outcome.flag_kind(criteria)
  claim result.spread.size == 9 and every i, count in result.spread {
    count == outcome.opinions.count(opinion => opinion.rating == i + 1)
  }

  ratings = outcome.opinions.map(opinion => opinion.rating)
  Finding {
    round,
    wording,
    spread: spread(ratings),
    median: median(ratings),
    tally: outcome.tally(),
    verdict: outcome.verdict(criteria),
    flag: flag(criteria, outcome),
    groups: outcome.groups.map(group => judge_group(criteria, group)),
    too_few: outcome.too_few,
    abstained: outcome.abstained,
  }
}

fn judge_group(criteria: Criteria, group: GroupOutcome) -> GroupFinding {
  claim is_group_judgment_of(result, criteria, group)

  GroupFinding {
    name: group.name,
    spread: spread(group.ratings),
    median: median(group.ratings),
    tally: Tally.of(group.ratings),
    verdict: group.verdict(criteria),
  }
}

fn flag(criteria: Criteria, outcome: Outcome) -> Flag? {
  claim result?.warning == outcome.flag_kind(criteria)
  claim if result is some(raised) {
    raised.dropouts == (if criteria.groups.is_empty() { some(outcome.dropouts) } else { none })
  }

  kind = try outcome.flag_kind(criteria)
  if criteria.groups.is_empty() { return Flag { warning: kind, dropouts: outcome.dropouts } }
  raising = outcome.groups.filter(group => group.flag_kind(criteria) == kind)
  Flag { warning: kind, dropouts: none, groups: raising.map(group => group.name) }
}

fn spread(ratings: [Rating]) -> List<Int> {
  all_ratings.map(rating => ratings.count(given => given == rating))
}

fn median(ratings: [Rating]) -> F64? {
  if ratings.is_empty() { return none }
  sorted = ratings.sorted()
  F64(sorted[(sorted.size - 1) / 2] + sorted[sorted.size / 2]) / 2.0
}

// Each closed round's finding about a statement, oldest first.
pub fn findings(db: State, id: Str, study: Study, statement_id: Str) -> List<Finding> {
  claim if db.studies.row(id) == study {
    every finding in result { is_on_record(db, id, statement_id, finding) }
  }

  outcomes = db.outcomes.all().under((id, statement_id)).to_list()
  outcomes.map(((key, outcome)) => judge(study.criteria, key.2, db.wording_asked(key), outcome))
}

// Where a statement stands, which is what the last round to ask it found.
pub data Standing { key number: Int, finding: Finding, my_choice: Choice? }

export query standings(user: User, db: State, id: Text) -> List<Standing> {
  claim if succeeds {
    every standing in result {
      any statement_id: Text { is_on_record(db, id, statement_id, standing.finding) }
    }
  }

  study = access.study_to_view(db, user, id)
  latest_findings(db, id, study).map(((number, statement_id, finding)) => Standing {
    number,
    finding,
    my_choice: access.own_response(db, user, (id, statement_id, finding.round))?.choice,
  })
}

// Each has its statement's number and id.
fn latest_findings(db: State, id: Str, study: Study) -> List<(Int, Text, Finding)> {
  claim if db.studies.row(id) == study {
    every (_, statement_id, finding) in result { is_on_record(db, id, statement_id, finding) }
  }

  db.statements_of(id).filter_map(row => {
    finding = try findings(db, id, study, row.id).last()
    some((row.number, row.id, finding))
  })
}

// `reasons` are everyone's, unsigned, and include the user's own.
pub data Feedback { finding: Finding, reasons: List<Opinion>, mine: Response? }

// Each closed round that asked a statement, newest first. A statement that's still to be asked
// looks just like one that doesn't exist.
export query history(user: User, db: State, id: Text, number: Int) -> List<Feedback> {
  claim if succeeds {
    every feedback in result {
      any statement_id: Text { is_on_record(db, id, statement_id, feedback.finding) }
    }
  }

  study = access.study_to_view(db, user, id)
  statement_id = db.statements_of(id).first_where(row => row.number == number)?.id else return []
  findings(db, id, study, statement_id).reversed().map(finding => {
    question = (copy id, copy statement_id, finding.round)
    Feedback {
      finding,
      reasons: db.outcomes.get(question)?.opinions else panic("a finding is made from its outcome"),
      mine: access.own_response(db, user, question),
    }
  })
}
