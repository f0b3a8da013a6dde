// What the claims about results mean. None of this runs.
part of results

// ## From an outcome to a finding

// The finding judges the outcome that its round saved, by the study's own criteria.
spec fn is_on_record(db: State, id: Str, statement_id: Str, finding: Finding) -> Bool {
  opaque

  db.studies.row(id) is some(study)
    and db.outcomes.row((id, statement_id, finding.round)) is some(outcome)
    and db.questions.row((id, statement_id, finding.round)) == finding.wording
    and is_judgment_of(finding, study.criteria, outcome)
}

spec fn is_judgment_of(finding: Finding, criteria: Criteria, outcome: Outcome) -> Bool {
  finding.tally.disagree == outcome.opinions.count(opinion => opinion.rating <= 3)
    and finding.tally.unsure == outcome.opinions.count(opinion => 4 <= opinion.rating <= 6)
    and finding.tally.agree == outcome.opinions.count(opinion => opinion.rating >= 7)
    and finding.too_few == outcome.too_few
    and finding.abstained == outcome.abstained
    and finding.groups.size == outcome.groups.size
    and (every i, group in finding.groups {
      is_group_judgment_of(group, criteria, outcome.groups[i])
    })
    and if criteria.groups.is_empty() {
      is_judged_as_one(finding, criteria, outcome)
    } else {
      is_judged_by_groups(finding, criteria, outcome)
    }
}

spec fn is_judged_as_one(finding: Finding, criteria: Criteria, outcome: Outcome) -> Bool {
  finding.verdict == criteria.verdict(finding.tally)
    and finding.flag?.warning == criteria.flag_kind(finding.tally, outcome.dropouts)
    and (finding.flag is none or finding.flag?.dropouts == outcome.dropouts)
}

spec fn is_judged_by_groups(finding: Finding, criteria: Criteria, outcome: Outcome) -> Bool {
  is_undone = any group in outcome.groups { group.is_undone_by_dropouts(criteria) }
  (finding.verdict is :accepted) == outcome.all_groups_reach(criteria, :accepted)
    and (finding.verdict is :rejected) == outcome.all_groups_reach(criteria, :rejected)
    and (finding.flag?.warning == :dropouts) == (finding.verdict is not :open and is_undone)
    and finding.flag?.dropouts is none
}

spec fn is_group_judgment_of(found: GroupFinding, criteria: Criteria, group: GroupOutcome) -> Bool {
  found.name == group.name
    and is_tally_of(found.tally, group.ratings)
    and found.verdict == criteria.verdict(found.tally)
}

spec fn is_tally_of(tally: Tally, ratings: [Rating]) -> Bool {
  tally.disagree == ratings.count(rating => rating <= 3)
    and tally.unsure == ratings.count(rating => 4 <= rating <= 6)
    and tally.agree == ratings.count(rating => rating >= 7)
}

// ## From the answers to a verdict

spec fn verdict_of(criteria: Criteria, votes: [Vote], round: Int, wording: Str) -> Verdict {
  verdict_from(criteria, ratings_in(votes, round, wording))
}

spec fn verdict_if_restored(
  criteria: Criteria,
  votes: [Vote],
  round: Int,
  wording: Str,
) -> Verdict {
  verdict_from(
    criteria,
    ratings_in(votes, round, wording) + restored_ratings(votes, round, wording),
  )
}

spec fn verdict_from(criteria: Criteria, ratings: [Rating]) -> Verdict {
  consensus.by_the_rule(
    criteria,
    ratings.count(rating => rating <= 3),
    ratings.count(rating => 4 <= rating <= 6),
    ratings.count(rating => rating >= 7),
  )
}
