// The verdict and the flag that follow from an outcome, and so where a statement stands.
part of state

// ## One group

pub fn GroupOutcome.verdict(self, criteria: Criteria) -> Verdict {
  claim result == @verdict_with(criteria, Tally {})

  criteria.verdict(Tally.of(@ratings))
}

pub fn GroupOutcome.flag_kind(self, criteria: Criteria) -> FlagKind? {
  spec apparent = @verdict_with(criteria, Tally {})
  spec last = @dropouts.last_ratings

  claim (result == :dropouts) == @is_undone_by_dropouts(criteria)

  // With no flag, its agreement would stand however those who last rated another wording rated.
  claim if result is none and apparent != :open {
    every returned: Tally {
      if returned.disagree >= last.disagree
          and returned.unsure >= last.unsure
          and returned.agree >= last.agree
          and returned.total() <= last.total() + @dropouts.of_other_wordings {
        @verdict_with(criteria, returned) == apparent
      }
    }
  }

  criteria.flag_kind(Tally.of(@ratings), @dropouts)
}

// The group's verdict by the rule, with these ratings added to its own.
pub spec fn GroupOutcome.verdict_with(self, criteria: Criteria, added: Tally) -> Verdict {
  consensus.by_the_rule(
    criteria,
    @ratings.count(rating => rating <= 3) + added.disagree,
    @ratings.count(rating => 4 <= rating <= 6) + added.unsure,
    @ratings.count(rating => rating >= 7) + added.agree,
  )
}

pub spec fn GroupOutcome.is_undone_by_dropouts(self, criteria: Criteria) -> Bool {
  apparent = @verdict_with(criteria, Tally {})
  apparent != :open and @verdict_with(criteria, @dropouts.last_ratings) != apparent
}

// ## The whole panel

pub fn Outcome.verdict(self, criteria: Criteria) -> Verdict {
  claim if not criteria.groups.is_empty() {
    (result is :accepted) == @all_groups_reach(criteria, :accepted)
      and (result is :rejected) == @all_groups_reach(criteria, :rejected)
  }

  if criteria.groups.is_empty() { return criteria.verdict(@tally()) }
  consensus.joint_verdict(@groups.map(group => group.verdict(criteria)))
}

pub spec fn Outcome.all_groups_reach(self, criteria: Criteria, verdict: Verdict) -> Bool {
  not @groups.is_empty()
    and every group in @groups { group.verdict_with(criteria, Tally {}) == verdict }
}

pub fn Outcome.flag_kind(self, criteria: Criteria) -> FlagKind? {
  claim if @verdict(criteria) is :open { result is none }
  claim if not criteria.groups.is_empty() and @verdict(criteria) is not :open {
    (result == :dropouts) == (any group in @groups { group.is_undone_by_dropouts(criteria) })
      and (result is none) == (every group in @groups { group.flag_kind(criteria) is none })
  }

  if criteria.groups.is_empty() { return criteria.flag_kind(@tally(), @dropouts) }
  if @verdict(criteria) is :open { return none }
  consensus.joint_flag_kind(@groups.map(group => group.flag_kind(criteria)))
}

pub fn Outcome.tally(self) -> Tally {
  claim result.disagree == @opinions.count(opinion => opinion.rating <= 3)
  claim result.unsure == @opinions.count(opinion => 4 <= opinion.rating <= 6)
  claim result.agree == @opinions.count(opinion => opinion.rating >= 7)

  Tally.of(@opinions.map(opinion => opinion.rating))
}

// ## A statement

pub fn State.is_settled(self, study_id: Str, study: Study, statement_id: Str) -> Bool {
  outcome = @latest_outcome(study_id, statement_id) else return false
  outcome.verdict(study.criteria) is not :open
}

pub fn State.is_flagged(self, study_id: Str, study: Study, statement_id: Str) -> Bool {
  outcome = @latest_outcome(study_id, statement_id) else return false
  outcome.flag_kind(study.criteria) is not none
}

// What the last closed round to ask a statement found.
pub fn State.latest_outcome(self, study_id: Str, statement_id: Str) -> Outcome? {
  @outcomes.get((study_id, statement_id, try @last_judged_in(study_id, statement_id)))
}

fn State.last_judged_in(self, study_id: Str, statement_id: Str) -> Int? {
  claim if result is some(round) { @outcomes.row((study_id, statement_id, round)) is not none }
  claim every round: Int {
    @outcomes.row((study_id, statement_id, round)) is none
      or (result is some(last) and round <= last)
  }

  @outcomes.all().under((study_id, statement_id)).keys().map(key => key.2).max()
}
