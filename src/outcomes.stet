// Takes a round's outcome from the saved answers. This is the only code that reads other people's,
// and no other module can get them from it.
part of state

// It returns nothing, and the rules only let its outcome be saved by the change that closes the
// round.
pub fn State.save_outcome(edit self, question: QuestionKey) {
  @outcomes.insert(question, @outcome_of(question) else panic("only what was asked is counted"))
}

fn State.outcome_of(self, question: QuestionKey) -> Outcome? {
  (study, wording) = (try @studies.get(question.0), try @questions.get(question))
  counting.count_by_group(@votes_on(question.0, question.1), question.2, wording, study.criteria)
}

fn State.votes_on(self, study_id: Str, statement_id: Str) -> List<Vote> {
  claim identical(result, @saved_votes(study_id, statement_id))

  rows = @answers.all().under((study_id, statement_id)).to_list()
  spec wanted = @answers.entries().filter(((key, _)) => key.0 == study_id and key.1 == statement_id)
  prove every row in rows { @answers.entries().has(row) }
  proof same_members_sorted(rows, wanted, (a, b) => a.0 < b.0)
  rows.map(((key, answer)) => {
    content = answer.content.read(private_rows.read_as(answer.content.owner))
      else panic("its owner can read it")
    Vote {
      panelist: key.3,
      round: key.2,
      wording: answer.wording,
      opinion: content.opinion,
      group: @group_of(key.3, study_id),
    }
  })
}

// Every outcome that's new since `earlier` is the one that the saved answers call for.
pub spec fn State.new_outcomes_are_true(self, earlier: State) -> Bool {
  every key: QuestionKey {
    identical(@outcomes.row(key), earlier.outcomes.row(key))
      or (@outcomes.row(key) is some(outcome) and @follows_from_answers(key, outcome))
  }
}

pub spec fn State.follows_from_answers(self, question: QuestionKey, outcome: Outcome) -> Bool {
  opaque

  votes = @saved_votes(question.0, question.1)
  @questions.row(question) is some(wording)
    and counting.has_the_opinions(outcome.opinions, votes, question.2, wording)
    and outcome.abstained == counting.abstentions_in(votes, question.2, wording)
    and counting.has_the_dropouts(outcome.dropouts, votes, question.2, wording)
    and @studies.row(question.0) is some(study)
    and counting.has_the_groups(outcome, votes, question.2, wording, study.criteria)
}

// Every answer in the table that's to this statement, from any round.
pub spec fn State.saved_votes(self, study_id: Str, statement_id: Str) -> [Vote] {
  @answers.entries()
    .filter(((key, _)) => key.0 == study_id and key.1 == statement_id)
    .map(((key, answer)) => Vote {
      panelist: key.3,
      round: key.2,
      wording: answer.wording,
      opinion: opinion_in(answer),
      group: @seats.row((study_id, key.3))?.group,
    })
}

// Its owner can always read it, so this is only none for an abstention.
pub spec fn opinion_in(answer: Answer) -> Opinion? {
  answer.content.read(private_rows.read_as(answer.content.owner))?.opinion
}
