// What every change to the State has to keep true. NOTES.md has these rules in the users' words.
part of state

fn guard_people(before: State, after: State, edit tx: saved_state.Tx) {
  only_own_name = after.names.all_changes(before.names, (user_id, _, _) => user_id == tx.user_id)
  tx.guard_rule(
    "only a researcher or an admin can set someone else's name",
    only_own_name or tx.role >= Role.researcher.rank(),
  )

  only_lead_seats = after.seats.all_changes(before.seats, (key, _, seat) => {
    before.leads(tx.user_id, key.0) or (key.1 == tx.user_id and seat?.is_active == false)
  })

  tx.guard_rule("only its lead changes a panel, though anyone may leave it", only_lead_seats)

  lead_is_apart =
    after.seats.all_changes(before.seats, (key, _, _) => not after.leads(key.1, key.0))
  tx.guard_rule("a lead isn't on her own panel", lead_is_apart)
}

fn guard_studies(before: State, after: State, edit tx: saved_state.Tx) {
  State { studies, statements, rounds, .. } = after

  only_lead = studies.all_old_rows(before.studies, study => study.lead_id == tx.user_id)
    and studies.all_new_values(before.studies, study => study.lead_id, id => id == tx.user_id)
    and statements.all_changes(before.statements, (key, _, _) => before.leads(tx.user_id, key.0))
    and rounds.all_changes(before.rounds, (key, _, _) => before.leads(tx.user_id, key.0))
  tx.guard_rule("only its lead changes a study", only_lead)

  criteria_are_fixed = studies.all_changes(before.studies, (_, old_study, new_study) => {
    previous = old_study else return true
    previous.stage is :draft or new_study?.criteria == previous.criteria
  })

  tx.guard_rule("the threshold is fixed once the first round has opened", criteria_are_fixed)
}

fn guard_rounds(before: State, after: State, edit tx: saved_state.Tx) {
  in_order = after.studies.all_changes(before.studies, (_, old_study, new_study) => {
    next = new_study else return old_study?.stage == :draft
    previous = old_study else return next.stage is :draft and next.round == 0
    rounds_opened(previous.stage, next.stage) is some(opened)
      and next.round == previous.round + opened
  })

  tx.guard_rule("rounds go in order, and a finished study stays finished", in_order)

  // A question is only added by the change that opens its round.
  questions_are_fixed = after.questions.all_changes(before.questions, (key, old_question, _) => {
    old_question is none and after.is_open(key.0, key.2) and not before.is_open(key.0, key.2)
  })

  tx.guard_rule("what a round asked never changes", questions_are_fixed)
}

fn guard_answers(before: State, after: State, edit tx: saved_state.Tx) {
  State { answers, questions, .. } = after

  only_own = answers.all_changes(before.answers, (key, _, new_answer) => {
    key.3 == tx.user_id and before.is_on_panel(key.3, key.0) and new_answer?.opinion.owner == key.3
  })

  tx.guard_rule("only a panelist answers, for themselves, and no answer is deleted", only_own)

  in_time = answers.all_changes(before.answers, (key, _, _) => after.is_open(key.0, key.2))
  tx.guard_rule("an answer is only given while its round is open", in_time)

  same_wording = answers.all_changes(before.answers, (key, _, new_answer) => {
    new_answer?.wording == questions.get((key.0, key.1, key.2))
  })

  tx.guard_rule("an answer is to the wording that its round asked", same_wording)
}

fn guard_outcomes(before: State, after: State, edit tx: saved_state.Tx) {
  State { studies, answers, outcomes, .. } = after

  outcomes_are_fixed = outcomes.all_changes(before.outcomes, (key, old_outcome, _) => {
    old_outcome is none and before.is_open(key.0, key.2) and not after.is_open(key.0, key.2)
  })

  tx.guard_rule(
    "a result only appears when its round closes, and never changes",
    outcomes_are_fixed,
  )

  all_counted = studies.all_changes(before.studies, (id, old_study, _) => {
    round = old_study?.round else return true
    if not before.is_open(id, round) or after.is_open(id, round) { return true }
    after.asked_in(id, round).all(statement_id => {
      key = (copy id, copy statement_id, round)
      outcomes.get(key)?.opinions.size == answers.count_under(key)
    })
  })

  tx.guard_rule("closing a round counts every answer", all_counted)
}

fn guard_settled(before: State, after: State, edit tx: saved_state.Tx) {
  keeps_wording = after.statements.all_changes(before.statements, (key, old_row, new_row) => {
    study = before.studies.get(key.0) else return true
    old_row?.wording == new_row?.wording or not before.is_settled(key.0, study, key.1)
  })

  tx.guard_rule("a settled statement isn't reworded", keeps_wording)

  stays_settled = after.questions.all_changes(before.questions, (key, _, _) => {
    study = before.studies.get(key.0) else return true
    not before.is_settled(key.0, study, key.1) or before.is_flagged(key.0, study, key.1)
  })

  tx.guard_rule("a settled statement is only asked again if it's flagged", stays_settled)
}

// How many rounds open when a study goes from one stage to another, or none if it can't.
table rounds_opened(from: Stage, to: Stage) -> Int? {
  :draft or :reviewing    | :rating    => 1
  :draft                  | :draft     => 0
  :rating                 | :rating    => 0
  :rating or :reviewing   | :reviewing => 0
  :reviewing or :finished | :finished  => 0
  _                       | _          => none
}

fn State.leads(self, user_id: Str, study_id: Str) -> Bool {
  @studies.get(study_id) is some(study) and study.lead_id == user_id
}

fn State.is_open(self, study_id: Str, round: Int) -> Bool {
  @studies.get(study_id) is some(study) and study.stage is :rating and study.round == round
}
