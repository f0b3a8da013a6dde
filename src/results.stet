// What closed rounds found. The lead and the panel see the same, apart from their own answers.
import server/backend { User }
import ../share/consensus { Criteria, Dropouts, Rating, Tally, Verdict, Warning, all_ratings }
import ../share/response { Choice, Response }
import ./access
import ./counting { Vote, ratings_in, votes_from }
import ./state { GroupOutcome, Opinion, Outcome, QuestionKey, State, Study }

// How the dropouts rated is only told when it's the reason for a warning. In a study that has
// groups it never is, and the flag names those that raise its kind of warning.
pub data Flag { warning: Warning, dropouts: Dropouts?, groups: List<Text> = [] }

// One round's result for one statement. `spread` is how many gave each rating, from 1 to 9. It has
// no `groups` if `too_few` names any. `abstained` is for the whole panel, and never for a group.
pub data Finding {
  round: Int,
  wording: Text,
  spread: List<Int>,
  median: F64?,
  tally: Tally,
  verdict: Verdict,
  flag: Flag?,
  groups: List<GroupFinding>,
  too_few: List<Text>,
  abstained: Int,
}

pub data GroupFinding {
  key name: Text,
  spread: List<Int>,
  median: F64?,
  tally: Tally,
  verdict: Verdict,
}

// Every verdict that's shown or downloaded is made here, so none goes without its warning.
pub fn judge(criteria: Criteria, round: Int, wording: Str, outcome: Outcome) -> Finding {
  claim result.round == round and result.wording == wording
  claim is_judgment_of(result, criteria, outcome)
  claim result.flag?.warning == outcome.warning(criteria)
  claim result.spread.size == 9 and every i, count in result.spread {
    count == outcome.opinions.count(opinion => opinion.rating == i + 1)
  }

  ratings = outcome.opinions.map(opinion => opinion.rating)
  Finding {
    round,
    wording,
    spread: spread(ratings),
    median: median(ratings),
    tally: outcome.tally(),
    verdict: outcome.verdict(criteria),
    flag: flag(criteria, outcome),
    groups: outcome.groups.map(group => judge_group(criteria, group)),
    too_few: outcome.too_few,
    abstained: outcome.abstained,
  }
}

fn judge_group(criteria: Criteria, group: GroupOutcome) -> GroupFinding {
  claim is_group_judgment_of(result, criteria, group)

  GroupFinding {
    name: group.name,
    spread: spread(group.ratings),
    median: median(group.ratings),
    tally: Tally.of(group.ratings),
    verdict: group.verdict(criteria),
  }
}

fn flag(criteria: Criteria, outcome: Outcome) -> Flag? {
  claim result?.warning == outcome.warning(criteria)
  claim if result is some(raised) {
    raised.dropouts == (if criteria.groups.is_empty() { some(outcome.dropouts) } else { none })
  }

  warning = try outcome.warning(criteria)
  if criteria.groups.is_empty() { return Flag { warning, dropouts: outcome.dropouts } }
  raising = outcome.groups.filter(group => group.warning(criteria) == warning)
  Flag { warning, dropouts: none, groups: raising.map(group => group.name) }
}

spec fn is_judgment_of(finding: Finding, criteria: Criteria, outcome: Outcome) -> Bool {
  finding.tally.disagree == outcome.opinions.count(opinion => opinion.rating <= 3)
    and finding.tally.unsure == outcome.opinions.count(opinion => 4 <= opinion.rating <= 6)
    and finding.tally.agree == outcome.opinions.count(opinion => opinion.rating >= 7)
    and finding.too_few == outcome.too_few
    and finding.abstained == outcome.abstained
    and finding.groups.size == outcome.groups.size
    and (every i, group in finding.groups {
      is_group_judgment_of(group, criteria, outcome.groups[i])
    })
    and if criteria.groups.is_empty() {
      is_judged_as_one(finding, criteria, outcome)
    } else {
      is_judged_by_groups(finding, criteria, outcome)
    }
}

spec fn is_judged_as_one(finding: Finding, criteria: Criteria, outcome: Outcome) -> Bool {
  finding.verdict == criteria.verdict(finding.tally)
    and finding.flag?.warning == criteria.warning(finding.tally, outcome.dropouts)
    and (finding.flag is none or finding.flag?.dropouts == outcome.dropouts)
}

spec fn is_judged_by_groups(finding: Finding, criteria: Criteria, outcome: Outcome) -> Bool {
  is_undone = any group in outcome.groups { group.is_undone_by_dropouts(criteria) }
  (finding.verdict is :accepted) == outcome.all_groups_reach(criteria, :accepted)
    and (finding.verdict is :rejected) == outcome.all_groups_reach(criteria, :rejected)
    and (finding.flag?.warning == :dropouts) == (finding.verdict is not :open and is_undone)
    and finding.flag?.dropouts is none
}

spec fn is_group_judgment_of(found: GroupFinding, criteria: Criteria, group: GroupOutcome) -> Bool {
  found.name == group.name
    and is_tally_of(found.tally, group.ratings)
    and found.verdict == criteria.verdict(found.tally)
}

// The finding judges the outcome that its round saved, by the study's own criteria.
spec fn is_on_record(db: State, id: Str, statement_id: Str, finding: Finding) -> Bool {
  opaque

  db.studies.row(id) is some(study)
    and db.outcomes.row((id, statement_id, finding.round)) is some(outcome)
    and db.questions.row((id, statement_id, finding.round)) == finding.wording
    and is_judgment_of(finding, study.criteria, outcome)
}

// The brief's promise, from the saved answers to the verdict and the flag that are sent, in a study
// without groups. The first `require` is what rules.stet proves of every outcome as it's saved.
pub proof fn flags_follow_the_answers(
  db: State,
  criteria: Criteria,
  question: QuestionKey,
  outcome: Outcome,
  finding: Finding,
) {
  require db.follows_from_answers(question, outcome)
  require db.questions.row(question) == finding.wording
  require is_judgment_of(finding, criteria, outcome) and criteria.groups.is_empty()

  spec votes = db.saved_votes(question.0, question.1)
  spec given = counting.opinions_in(votes, question.2, finding.wording)
  spec ratings = given.map(opinion => opinion.rating)
  spec restored = counting.dropouts_last_votes(votes, question.2)
    .filter(vote => vote.wording == finding.wording)
    .filter_map(vote => vote.opinion?.rating)

  claim finding.verdict == verdict_from(criteria, ratings)
  claim (finding.flag?.warning == :dropouts)
    == (finding.verdict != :open and verdict_from(criteria, ratings + restored) != finding.verdict)

  prove is_permutation(outcome.opinions, given)
  prove is_tally_of(finding.tally, outcome.opinions.map(opinion => opinion.rating))
  prove is_tally_of(finding.tally, ratings)
  prove is_tally_of(outcome.dropouts.last_ratings, restored)
}

// The same for a study that has groups. No group can be outvoted, or lose its dissenters unnoticed.
pub proof fn every_group_has_its_say(
  db: State,
  criteria: Criteria,
  question: QuestionKey,
  outcome: Outcome,
  finding: Finding,
) {
  require db.follows_from_answers(question, outcome)
  require db.questions.row(question) == finding.wording
  require db.studies.row(question.0) is some(study) and identical(study.criteria, criteria)
  require is_judgment_of(finding, criteria, outcome) and not criteria.groups.is_empty()

  spec (votes, round, wording) =
    (db.saved_votes(question.0, question.1), question.2, finding.wording)
  claim (finding.verdict is :accepted) == every group in criteria.groups {
    verdict_of(criteria, votes_from(votes, group), round, wording) is :accepted
  }

  claim (finding.verdict is :rejected) == every group in criteria.groups {
    verdict_of(criteria, votes_from(votes, group), round, wording) is :rejected
  }

  claim (finding.flag?.warning == :dropouts)
    == (finding.verdict != :open and any group in criteria.groups {
      verdict_if_restored(criteria, votes_from(votes, group), round, wording) != finding.verdict
    })

  groups_follow_votes(outcome, criteria, votes, round, wording)
}

// With groups or without, every answer is in the tally or among the abstentions, and none in both.
pub proof fn abstentions_are_not_ratings(
  db: State,
  criteria: Criteria,
  question: QuestionKey,
  outcome: Outcome,
  finding: Finding,
) {
  require db.follows_from_answers(question, outcome)
  require db.questions.row(question) == finding.wording
  require is_judgment_of(finding, criteria, outcome)

  spec (votes, round, wording) =
    (db.saved_votes(question.0, question.1), question.2, finding.wording)
  spec given = votes.filter(vote => vote.round == round and vote.wording == wording)
  claim finding.abstained == given.count(vote => vote.opinion is none)
  claim finding.tally.total() + finding.abstained == given.size

  counting.each_answer_counts_once(votes, round, wording)
  tally_has_every_opinion(outcome.opinions)
  prove outcome.opinions.size == counting.opinions_in(votes, round, wording).size
}

proof fn tally_has_every_opinion(opinions: [Opinion]) {
  claim opinions.size
    == opinions.count(opinion => opinion.rating <= 3)
      + opinions.count(opinion => 4 <= opinion.rating <= 6)
      + opinions.count(opinion => opinion.rating >= 7)
}

proof fn groups_follow_votes(
  outcome: Outcome,
  criteria: Criteria,
  votes: [Vote],
  round: Int,
  wording: Str,
) {
  require counting.has_the_groups(outcome, votes, round, wording, criteria)
  claim outcome.groups.size == criteria.groups.size
    or (outcome.groups.is_empty() and any group in criteria.groups {
      verdict_of(criteria, votes_from(votes, group), round, wording) is :open
    })

  claim every i, counted in outcome.groups {
    judges_votes(counted, criteria, votes_from(votes, criteria.groups[i]), round, wording)
  }

  prove every group in criteria.groups {
    ratings_in(votes_from(votes, group), round, wording).size >= criteria.quorum
      or verdict_of(criteria, votes_from(votes, group), round, wording) is :open
  }

  prove every i, counted in outcome.groups {
    judges_votes(counted, criteria, votes_from(votes, criteria.groups[i]), round, wording)
  } by {
    group_follows_votes(counted, criteria, votes_from(votes, criteria.groups[i]), round, wording)
  }
}

proof fn group_follows_votes(
  counted: GroupOutcome,
  criteria: Criteria,
  votes: [Vote],
  round: Int,
  wording: Str,
) {
  require counting.is_count_of(counted, votes, round, wording)
  claim judges_votes(counted, criteria, votes, round, wording)
}

spec fn judges_votes(
  counted: GroupOutcome,
  criteria: Criteria,
  votes: [Vote],
  round: Int,
  wording: Str,
) -> Bool {
  counted.verdict_with(criteria, Tally {}) == verdict_of(criteria, votes, round, wording)
    and counted.verdict_with(criteria, counted.dropouts.last_ratings)
      == verdict_if_restored(criteria, votes, round, wording)
}

spec fn verdict_of(criteria: Criteria, votes: [Vote], round: Int, wording: Str) -> Verdict {
  verdict_from(criteria, ratings_in(votes, round, wording))
}

spec fn verdict_if_restored(
  criteria: Criteria,
  votes: [Vote],
  round: Int,
  wording: Str,
) -> Verdict {
  restored = counting.dropouts_last_votes(votes, round)
    .filter(vote => vote.wording == wording)
    .filter_map(vote => vote.opinion?.rating)
  verdict_from(criteria, ratings_in(votes, round, wording) + restored)
}

spec fn is_tally_of(tally: Tally, ratings: [Rating]) -> Bool {
  tally.disagree == ratings.count(rating => rating <= 3)
    and tally.unsure == ratings.count(rating => 4 <= rating <= 6)
    and tally.agree == ratings.count(rating => rating >= 7)
}

spec fn verdict_from(criteria: Criteria, ratings: [Rating]) -> Verdict {
  consensus.by_the_rule(
    criteria,
    ratings.count(rating => rating <= 3),
    ratings.count(rating => 4 <= rating <= 6),
    ratings.count(rating => rating >= 7),
  )
}

fn spread(ratings: [Rating]) -> List<Int> {
  all_ratings.map(rating => ratings.count(given => given == rating))
}

fn median(ratings: [Rating]) -> F64? {
  if ratings.is_empty() { return none }
  sorted = ratings.sorted()
  F64(sorted[(sorted.size - 1) / 2] + sorted[sorted.size / 2]) / 2.0
}

// Each closed round's finding about a statement, oldest first.
pub fn findings(db: State, id: Str, study: Study, statement_id: Str) -> List<Finding> {
  claim if db.studies.row(id) == study {
    every finding in result { is_on_record(db, id, statement_id, finding) }
  }

  outcomes = db.outcomes.all().under((id, statement_id)).to_list()
  outcomes.map(((key, outcome)) => judge(study.criteria, key.2, db.wording_asked(key), outcome))
}

// Where a statement stands, which is what the last round to ask it found.
pub data Standing { key number: Int, finding: Finding, my_choice: Choice? }

export query standings(user: User, db: State, id: Text) -> List<Standing> {
  claim if succeeds {
    every standing in result {
      any statement_id: Text { is_on_record(db, id, statement_id, standing.finding) }
    }
  }

  study = access.study_to_view(db, user, id)
  latest_findings(db, id, study).map(((number, statement_id, finding)) => Standing {
    number,
    finding,
    my_choice: access.own_response(db, user, (id, statement_id, finding.round))?.choice,
  })
}

// Each has its statement's number and id.
fn latest_findings(db: State, id: Str, study: Study) -> List<(Int, Text, Finding)> {
  claim if db.studies.row(id) == study {
    every (_, statement_id, finding) in result { is_on_record(db, id, statement_id, finding) }
  }

  var listed = List<(Int, Text, Finding)>()
  for i, (statement_id, _) in db.statements_of(id) {
    finding = findings(db, id, study, statement_id).last() else continue
    listed.push((i + 1, statement_id, finding))
  }

  listed
}

// `reasons` are everyone's, unsigned, and include the user's own.
pub data Feedback { finding: Finding, reasons: List<Opinion>, mine: Response? }

// Each closed round that asked a statement, newest first. A statement that's still to be asked
// looks just like one that doesn't exist.
export query history(user: User, db: State, id: Text, number: Int) -> List<Feedback> {
  claim if succeeds {
    every feedback in result {
      any statement_id: Text { is_on_record(db, id, statement_id, feedback.finding) }
    }
  }

  study = access.study_to_view(db, user, id)
  if number < 1 { return [] }
  (statement_id, _) = db.statements_of(id).get(number - 1) else return []
  findings(db, id, study, statement_id).reversed().map(finding => {
    question = (copy id, copy statement_id, finding.round)
    Feedback {
      finding,
      reasons: db.outcomes.get(question)?.opinions else panic("a finding is made from its outcome"),
      mine: access.own_response(db, user, question),
    }
  })
}
