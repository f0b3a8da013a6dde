// Proves that the verdicts and the flags that are sent follow from the saved answers.
part of results

// The brief's promise, from the saved answers to the verdict and the flag that are sent, in a study
// without groups. The first `require` is what rules.stet proves of every outcome as it's saved.
pub proof fn flags_follow_the_answers_without_groups(
  db: State,
  criteria: Criteria,
  question: QuestionKey,
  outcome: Outcome,
  finding: Finding,
) {
  require db.follows_from_answers(question, outcome)
  require db.questions.row(question) == finding.wording
  require is_judgment_of(finding, criteria, outcome) and criteria.groups.is_empty()

  spec (votes, round, wording) =
    (db.saved_votes(question.0, question.1), question.2, finding.wording)
  claim finding.verdict == verdict_of(criteria, votes, round, wording)
  claim (finding.flag?.warning == :dropouts)
    == (finding.verdict != :open
      and verdict_if_restored(criteria, votes, round, wording) != finding.verdict)

  prove is_permutation(outcome.opinions, counting.opinions_in(votes, round, wording))
  prove is_tally_of(finding.tally, outcome.opinions.map(opinion => opinion.rating))
  prove is_tally_of(finding.tally, ratings_in(votes, round, wording))
  prove is_tally_of(outcome.dropouts.last_ratings, restored_ratings(votes, round, wording))
}

// The same for a study that has groups. No group can be outvoted, or lose its dissenters unnoticed.
pub proof fn every_group_has_its_say(
  db: State,
  criteria: Criteria,
  question: QuestionKey,
  outcome: Outcome,
  finding: Finding,
) {
  require db.follows_from_answers(question, outcome)
  require db.questions.row(question) == finding.wording
  require db.studies.row(question.0) is some(study) and identical(study.criteria, criteria)
  require is_judgment_of(finding, criteria, outcome) and not criteria.groups.is_empty()

  spec (votes, round, wording) =
    (db.saved_votes(question.0, question.1), question.2, finding.wording)
  claim (finding.verdict is :accepted) == every group in criteria.groups {
    verdict_of(criteria, votes_from(votes, group), round, wording) is :accepted
  }

  claim (finding.verdict is :rejected) == every group in criteria.groups {
    verdict_of(criteria, votes_from(votes, group), round, wording) is :rejected
  }

  claim (finding.flag?.warning == :dropouts)
    == (finding.verdict != :open and any group in criteria.groups {
      verdict_if_restored(criteria, votes_from(votes, group), round, wording) != finding.verdict
    })

  groups_follow_votes(outcome, criteria, votes, round, wording)
}

// With groups or without, every answer is in the tally or among the abstentions, and none in both.
pub proof fn abstentions_are_not_ratings(
  db: State,
  criteria: Criteria,
  question: QuestionKey,
  outcome: Outcome,
  finding: Finding,
) {
  require db.follows_from_answers(question, outcome)
  require db.questions.row(question) == finding.wording
  require is_judgment_of(finding, criteria, outcome)

  spec (votes, round, wording) =
    (db.saved_votes(question.0, question.1), question.2, finding.wording)
  spec given = votes.filter(vote => vote.round == round and vote.wording == wording)
  claim finding.abstained == given.count(vote => vote.opinion is none)
  claim finding.tally.total() + finding.abstained == given.size

  counting.each_answer_counts_once(votes, round, wording)
  tally_has_every_opinion(outcome.opinions)
  prove outcome.opinions.size == counting.opinions_in(votes, round, wording).size
}

// ## Steps

proof fn tally_has_every_opinion(opinions: [Opinion]) {
  claim opinions.size
    == opinions.count(opinion => opinion.rating <= 3)
      + opinions.count(opinion => 4 <= opinion.rating <= 6)
      + opinions.count(opinion => opinion.rating >= 7)
}

proof fn groups_follow_votes(
  outcome: Outcome,
  criteria: Criteria,
  votes: [Vote],
  round: Int,
  wording: Str,
) {
  require counting.has_the_groups(outcome, votes, round, wording, criteria)
  claim outcome.groups.size == criteria.groups.size
    or (outcome.groups.is_empty() and any group in criteria.groups {
      verdict_of(criteria, votes_from(votes, group), round, wording) is :open
    })

  claim every i, counted in outcome.groups {
    judges_votes(counted, criteria, votes_from(votes, criteria.groups[i]), round, wording)
  }

  prove every group in criteria.groups {
    ratings_in(votes_from(votes, group), round, wording).size >= criteria.quorum
      or verdict_of(criteria, votes_from(votes, group), round, wording) is :open
  }

  prove every i, counted in outcome.groups {
    judges_votes(counted, criteria, votes_from(votes, criteria.groups[i]), round, wording)
  } by {
    group_follows_votes(counted, criteria, votes_from(votes, criteria.groups[i]), round, wording)
  }
}

proof fn group_follows_votes(
  counted: GroupOutcome,
  criteria: Criteria,
  votes: [Vote],
  round: Int,
  wording: Str,
) {
  require counting.is_count_of(counted, votes, round, wording)
  claim judges_votes(counted, criteria, votes, round, wording)
}

spec fn judges_votes(
  counted: GroupOutcome,
  criteria: Criteria,
  votes: [Vote],
  round: Int,
  wording: Str,
) -> Bool {
  counted.verdict_with(criteria, Tally {}) == verdict_of(criteria, votes, round, wording)
    and counted.verdict_with(criteria, counted.dropouts.last_ratings)
      == verdict_if_restored(criteria, votes, round, wording)
}
