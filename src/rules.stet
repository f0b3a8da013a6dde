// What every change to the State has to keep true. NOTES.md has these rules in the users' words.
part of state

pub State is saved_state.Stored {
  keeps_members = true
  keeps_jobs = true
  staff_role = Role.researcher.rank()  // The lowest rank for an export that takes `Staff`.

  // This runs after every change, whichever mutation or job made it. If a rule is broken, nothing
  // is saved. `proved require` also has the prover show that no change can break that rule.
  fn rules(before: State, after: State, edit tx: saved_state.Tx) {
    // A new table won't compile until it's listed here, as a reminder to give it rules.
    State {
      names,
      studies: _,
      statements: _,
      seats: _,
      rounds: _,
      questions: _,
      answers: _,
      outcomes: _,
    } = after

    tx.guard_rule(
      "only a researcher or an admin can set someone else's name",
      names.all_changes(before.names, (user_id, _, _) => user_id == tx.user_id)
        or tx.role >= Role.researcher.rank(),
    )

    tx.guard_rule(
      "seating someone gives their account no name but its address",
      seats_name_nobody(before, after, tx.members),
    )

    kept_study = tx.keeps_rule(
      "only its lead changes a study",
      only_lead_changes_study(before, after, tx.user_id),
    )
    proved require kept_study

    kept_panel = tx.keeps_rule(
      "only its lead changes a panel, though anyone may leave it",
      only_lead_changes_panel(before, after, tx.user_id),
    )
    proved require kept_panel

    kept_apart = tx.keeps_rule("a lead isn't on her own panel", lead_stays_apart(before, after))
    proved require kept_apart

    kept_admins_off =
      tx.keeps_rule("an admin isn't seated", no_admin_is_seated(before, after, tx.members))
    proved require kept_admins_off

    tx.guard_rule("a panelist isn't made an admin", no_panelist_is_made_admin(after, tx.members))

    tx.guard_rule("an address isn't on a panel twice", addresses_differ(before, after))

    kept_seats = tx.keeps_rule(
      "a seat is kept once round 1 has opened, and can only be vacated once the study has finished",
      seats_are_kept(before, after),
    )
    proved require kept_seats

    kept_groups = tx.keeps_rule(
      "nobody's group changes once they've answered",
      groups_stay_once_answered(before, after),
    )
    proved require kept_groups

    kept_criteria = tx.keeps_rule(
      "the threshold is fixed once the first round has opened, and so are the groups",
      criteria_are_fixed(before, after),
    )
    proved require kept_criteria

    kept_briefing = tx.keeps_rule(
      "the briefing only changes between rounds, and never once the study has finished",
      briefing_changes_between_rounds(before, after),
    )
    proved require kept_briefing

    kept_order = tx.keeps_rule(
      "rounds go in order, and a finished study stays finished",
      rounds_are_in_order(before, after),
    )
    proved require kept_order

    kept_rounds = tx.keeps_rule(
      "a round is saved as it opens, gets its figures as it closes, and then never changes",
      rounds_are_recorded(before, after),
    )
    proved require kept_rounds

    kept_pause = tx.keeps_rule(
      "statements only change between rounds, and never once the study has finished",
      statements_change_between_rounds(before, after),
    )
    proved require kept_pause

    kept_asked = tx.keeps_rule(
      "a statement that has been asked isn't removed",
      asked_statements_stay(before, after),
    )
    proved require kept_asked

    kept_places = tx.keeps_rule(
      "once round 1 has opened, no statement moves, and a new one goes last",
      places_are_fixed(before, after),
    )
    proved require kept_places

    tx.guard_rule("no two of a study's statements read the same", readings_differ(before, after))
    tx.guard_rule(
      "going back to an earlier text is going back to that wording",
      earlier_wordings_are_reused(before, after),
    )
    tx.guard_rule(
      "a text that has been asked stays with its statement",
      asked_texts_stay(before, after),
    )

    kept_questions =
      tx.keeps_rule("what a round asked never changes", questions_are_fixed(before, after))
    proved require kept_questions

    kept_agenda = tx.keeps_rule(
      "a round only asks the study's own statements, as they're worded",
      questions_are_statements(before, after),
    )
    proved require kept_agenda

    kept_authors = tx.keeps_rule(
      "only a panelist answers, for themselves, and no answer is deleted",
      answers_are_own(before, after, tx.user_id),
    )
    proved require kept_authors

    tx.guard_rule(
      "in a study that has groups, only someone in one of them answers",
      answers_are_in_groups(before, after),
    )

    kept_timing = tx.keeps_rule(
      "an answer is only given while its round is open",
      answers_are_in_time(before, after),
    )
    proved require kept_timing

    kept_wording = tx.keeps_rule(
      "an answer is to the wording that its round asked",
      answers_match_wording(before, after),
    )
    proved require kept_wording

    kept_outcomes = tx.keeps_rule(
      "a result only appears when its round closes, and never changes",
      outcomes_are_fixed(before, after),
    )
    proved require kept_outcomes

    kept_results = tx.keeps_rule(
      "closing a round gives each of its questions a result",
      all_questions_get_outcomes(before, after),
    )
    proved require kept_results

    // The guard counts again. The proof compares with a spec that shares no code with the count.
    tx.guard_rule(
      "a result has just the ratings, reasons, abstentions and dropouts of the saved answers",
      outcomes_match_answers(before, after),
    )
    if not tx.skips_proof {
      proved require after.new_outcomes_are_true(before)
    }

    tx.guard_rule("closing a round counts every answer", all_answers_are_counted(before, after))

    kept_settled_wording =
      tx.keeps_rule("a settled statement isn't reworded", settled_keep_their_wording(before, after))
    proved require kept_settled_wording

    kept_settled = tx.keeps_rule(
      "a settled statement is only asked again if it's flagged",
      settled_stay_settled(before, after),
    )
    proved require kept_settled

    kept_unsettled = tx.keeps_rule(
      "a round asks every statement that isn't settled",
      unsettled_are_asked(before, after),
    )
    proved require kept_unsettled
  }
}

// ## Studies and panels

fn only_lead_changes_study(before: State, after: State, user_id: Str) -> Bool {
  after.studies.all_old_rows(before.studies, study => study.lead_id == user_id)
    and after.studies.all_new_values(before.studies, study => study.lead_id, id => id == user_id)
    and after.statements.all_changes(before.statements, (key, _, _) => before.leads(user_id, key.0))
    and after.rounds.all_changes(before.rounds, (key, _, _) => before.leads(user_id, key.0))
}

fn only_lead_changes_panel(before: State, after: State, user_id: Str) -> Bool {
  after.seats.all_changes(before.seats, (key, _, seat) => {
    before.leads(user_id, key.0) or (key.1 == user_id and seat?.is_active == false)
  })
}

// A seat's name may hold the lead's private notes, and an account's is shown to other people.
fn seats_name_nobody(before: State, after: State, accounts: members.Members) -> Bool {
  after.seats.all_changes(before.seats, (key, _, _) => {
    name = after.names.get(key.1) else return true
    before.names.get(key.1) == name or accounts.get(key.1)?.name == Text(name)
  })
}

fn lead_stays_apart(before: State, after: State) -> Bool {
  after.seats.all_changes(before.seats, (key, old_seat, seat) => {
    seat?.is_active != true or only_group_differs(old_seat, seat) or not after.leads(key.1, key.0)
  })
}

// An admin can disable one panelist, and then read their rating from what the next round lacks. A
// seat that an earlier release gave to an admin stays until it's vacated.
fn no_admin_is_seated(before: State, after: State, accounts: members.Members) -> Bool {
  after.seats.all_changes(before.seats, (key, old_seat, seat) => {
    holder = accounts.get(key.1) else return true
    seat?.is_active != true or only_group_differs(old_seat, seat) or not roles.is_admin(holder.role)
  })
}

fn no_panelist_is_made_admin(after: State, accounts: members.Members) -> Bool {
  accounts.new_roles()
    .all(given => not roles.is_admin(given.role) or not after.is_on_any_panel(given.id))
}

// A pair that an earlier release saved can still be vacated.
fn addresses_differ(before: State, after: State) -> Bool {
  after.seats.all_changes(before.seats, (key, old_seat, new_seat) => {
    seat = new_seat else return true
    not seat.is_active
      or only_group_differs(old_seat, new_seat)
      or after.seats_at(key.0, seat.email).count(((_, other)) => other.is_active) == 1
  })
}

// Changing someone's group seats nobody.
fn only_group_differs(old_seat: Seat?, new_seat: Seat?) -> Bool {
  (some(previous), some(seat)) = (old_seat, new_seat) else return false
  seat == Seat { ..previous, group: seat.group }
}

// Vacating a seat only takes away its holder's access, so that stays possible.
fn seats_are_kept(before: State, after: State) -> Bool {
  after.seats.all_changes(before.seats, (key, old_seat, new_seat) => {
    seat = new_seat else return before.is_at(key.0, :draft) and not after.is_at(key.0, :rating)
    if not after.is_at(key.0, :finished) { return true }
    old_seat is some(previous) and seat == Seat { ..previous, is_active: false }
  })
}

// Answers are counted in their giver's group, so moving someone would show how they had rated. A
// draft has no answers.
fn groups_stay_once_answered(before: State, after: State) -> Bool {
  after.seats.all_changes(before.seats, (key, old_seat, new_seat) => {
    old_seat?.group == new_seat?.group
      or before.is_at(key.0, :draft)
      or not after.has_answered(key.1, key.0)
  })
}

fn criteria_are_fixed(before: State, after: State) -> Bool {
  after.studies.all_changes(before.studies, (_, old_study, new_study) => {
    previous = old_study else return true
    previous.stage is :draft or new_study?.criteria == previous.criteria
  })
}

fn briefing_changes_between_rounds(before: State, after: State) -> Bool {
  after.studies.all_changes(before.studies, (id, old_study, new_study) => {
    (some(previous), some(study)) = (old_study, new_study) else return true
    study.briefing == previous.briefing
      or (before.is_between_rounds(id) and after.is_between_rounds(id))
  })
}

// ## Statements

fn statements_change_between_rounds(before: State, after: State) -> Bool {
  after.statements.all_changes(before.statements, (key, _, _) => {
    before.is_between_rounds(key.0)
      and (after.is_between_rounds(key.0) or not after.studies.has(key.0))
  })
}

// Every screen finds a statement's results through its row. A draft has asked nothing.
fn asked_statements_stay(before: State, after: State) -> Bool {
  after.statements.all_changes(before.statements, (key, _, statement) => {
    statement is not none or before.is_at(key.0, :draft) or not before.has_been_asked(key.0, key.1)
  })
}

fn places_are_fixed(before: State, after: State) -> Bool {
  after.statements.all_changes(before.statements, (key, old_row, new_row) => {
    statement = new_row else return true
    if before.is_at(key.0, :draft) { return true }
    if old_row is some(previous) { return statement.place == previous.place }
    statement.place > before.last_place(key.0)
  })
}

fn readings_differ(before: State, after: State) -> Bool {
  all_new_readings(before, after, (key, wording) => after.count_alike(key.0, wording) == 1)
}

// Dropouts are counted for each statement, so a text that moved would leave its dissenters behind.
fn asked_texts_stay(before: State, after: State) -> Bool {
  all_new_readings(before, after, (key, wording) => {
    after.asked_as(key.0, wording).all(id => id == key.1)
  })
}

// Tests each statement that's new or reads differently. One that an earlier release saved may clash
// with another, and can still be moved or asked.
fn all_new_readings(before: State, after: State, is_valid: fn((Text, Text), Str) -> Bool) -> Bool {
  after.statements.all_changes(before.statements, (key, old_row, new_row) => {
    statement = new_row else return true
    if old_row is some(previous)
        and wordings.reading(previous.wording) == wordings.reading(statement.wording) {
      return true
    }

    is_valid(key, statement.wording)
  })
}

// Counting compares wordings byte for byte, so a lookalike would hide its dropouts' last ratings.
fn earlier_wordings_are_reused(before: State, after: State) -> Bool {
  after.statements.all_changes(before.statements, (key, old_row, new_row) => {
    wording = new_row?.wording else return true
    if old_row?.wording == wording { return true }
    alike = after.asked_alike(key.0, key.1, wording)
    alike.is_empty() or alike.has(wording)
  })
}

// ## Rounds

fn rounds_are_in_order(before: State, after: State) -> Bool {
  after.studies.all_changes(before.studies, (_, old_study, new_study) => {
    next = new_study else return old_study?.stage == :draft
    previous = old_study else return next.stage is :draft and next.round == 0
    rounds_opened(previous.stage, next.stage) is some(opened)
      and next.round == previous.round + opened
  })
}

// How many rounds open when a study goes from one stage to another, or none if it can't.
table rounds_opened(from: Stage, to: Stage) -> Int? {
  :draft or :reviewing    | :rating    => 1
  :draft                  | :draft     => 0
  :rating                 | :rating    => 0
  :rating or :reviewing   | :reviewing => 0
  :reviewing or :finished | :finished  => 0
  _                       | _          => none
}

fn rounds_are_recorded(before: State, after: State) -> Bool {
  rows_follow_study = after.rounds.all_changes(before.rounds, (key, old_round, new_round) => {
    round = new_round else return false
    previous = old_round else return after.is_open(key.0, key.1) and round.closing is none
    before.is_open(key.0, key.1)
      and round.opened == previous.opened
      and (round.closing == previous.closing or not after.is_open(key.0, key.1))
  })

  rows_follow_study and after.studies.all_changes(before.studies, (id, _, new_study) => {
    round = new_study?.round else return true
    match (before.is_open(id, round), after.is_open(id, round)) {
      (false, true) => after.rounds.has((id, round))
      (true, false) => after.rounds.get((id, round))?.closing is not none
      else => true
    }
  })
}

// A question is only added by the change that opens its round.
fn questions_are_fixed(before: State, after: State) -> Bool {
  after.questions.all_changes(before.questions, (key, old_question, _) => {
    old_question is none and after.is_open(key.0, key.2) and not before.is_open(key.0, key.2)
  })
}

fn questions_are_statements(before: State, after: State) -> Bool {
  after.questions.all_changes(before.questions, (key, _, wording) => {
    wording == after.statements.get((key.0, key.1))?.wording
  })
}

// ## Answers

fn answers_are_own(before: State, after: State, user_id: Str) -> Bool {
  after.answers.all_changes(before.answers, (key, _, answer) => {
    key.3 == user_id and before.is_on_panel(user_id, key.0) and answer?.content.owner == user_id
  })
}

// Any other answer would be in the whole panel's spread, and would count toward no verdict.
fn answers_are_in_groups(before: State, after: State) -> Bool {
  after.answers.all_changes(before.answers, (key, _, _) => {
    criteria = after.studies.get(key.0)?.criteria else return false
    criteria.groups.is_empty() or criteria.group_name(after.group_of(key.3, key.0)) is not none
  })
}

fn answers_are_in_time(before: State, after: State) -> Bool {
  after.answers.all_changes(before.answers, (key, _, _) => after.is_open(key.0, key.2))
}

fn answers_match_wording(before: State, after: State) -> Bool {
  after.answers.all_changes(before.answers, (key, _, answer) => {
    answer?.wording == after.questions.get((key.0, key.1, key.2))
  })
}

// ## Results

fn outcomes_are_fixed(before: State, after: State) -> Bool {
  after.outcomes.all_changes(before.outcomes, (key, old_outcome, _) => {
    old_outcome is none and before.is_open(key.0, key.2) and not after.is_open(key.0, key.2)
  })
}

fn all_questions_get_outcomes(before: State, after: State) -> Bool {
  after.studies.all_changes(before.studies, (id, old_study, _) => {
    round = old_study?.round else return true
    if not before.is_open(id, round) or after.is_open(id, round) { return true }
    after.questions.all().under(id).keys().all(key => key.2 != round or after.outcomes.has(key))
  })
}

fn outcomes_match_answers(before: State, after: State) -> Bool {
  after.outcomes.all_changes(before.outcomes, (key, _, outcome) => {
    outcome is some(found) and after.outcome_of(key) == found
  })
}

fn all_answers_are_counted(before: State, after: State) -> Bool {
  after.studies.all_changes(before.studies, (id, old_study, _) => {
    round = old_study?.round else return true
    if not before.is_open(id, round) or after.is_open(id, round) { return true }
    after.asked_in(id, round).all(statement_id => {
      key = (copy id, copy statement_id, round)
      after.outcomes.get(key) is some(outcome)
        and outcome.opinions.size + outcome.abstained == after.answers.count_under(key)
    })
  })
}

fn settled_keep_their_wording(before: State, after: State) -> Bool {
  after.statements.all_changes(before.statements, (key, old_row, new_row) => {
    (some(previous), some(statement)) = (old_row, new_row) else return true
    study = before.studies.get(key.0) else return true
    statement.wording == previous.wording or not before.is_settled(key.0, study, key.1)
  })
}

fn settled_stay_settled(before: State, after: State) -> Bool {
  after.questions.all_changes(before.questions, (key, _, _) => {
    study = before.studies.get(key.0) else return true
    not before.is_settled(key.0, study, key.1) or before.is_flagged(key.0, study, key.1)
  })
}

fn unsettled_are_asked(before: State, after: State) -> Bool {
  after.studies.all_changes(before.studies, (id, _, new_study) => {
    study = new_study else return true
    if study.stage is not :rating or before.is_open(id, study.round) { return true }
    after.statements.all().under(id).keys().all(key => {
      after.questions.has((id, key.1, study.round)) or before.is_settled(id, study, key.1)
    })
  })
}

fn State.leads(self, user_id: Str, study_id: Str) -> Bool {
  @studies.get(study_id) is some(study) and study.lead_id == user_id
}

fn State.is_at(self, study_id: Str, stage: Stage) -> Bool { @studies.get(study_id)?.stage == stage }

fn State.is_between_rounds(self, study_id: Str) -> Bool {
  @is_at(study_id, :draft) or @is_at(study_id, :reviewing)
}

fn State.is_open(self, study_id: Str, round: Int) -> Bool {
  @studies.get(study_id) is some(study) and study.stage is :rating and study.round == round
}
