// These tests break each rule in rules.stet on purpose. The mutations never do, so nothing else
// would notice if a rule were weakened or removed.

// Ann leads a study, and Bo is on its panel. Unless it's a draft, round 1 has asked one statement,
// and he has answered.
fn sample(stage: Stage) -> State {
  var current = State {}
  current.studies.insert("s", Study {
    ..led_by("ann"),
    stage,
    round: if stage is :draft { 0 } else { 1 },
  })

  current.seats.insert(("s", "bo"), seat(true))
  current.statements.insert(("s", "1"), Statement { wording: "Walk.", place: 1 })
  if stage is not :draft {
    current.questions.insert(("s", "1", 1), "Walk.")
    answer(edit current, "bo", rating: 2)
  }

  if stage is :reviewing | :finished { record(edit current, [2]) }

  current
}

fn is_allowed(
  user_id: Str,
  role: Int = 0,
  stage: Stage = :draft,
  make_edit: fn(edit State),
) -> Bool {
  keeps_rules(sample(stage), user_id, role, make_edit)
}

fn keeps_rules(before: State, user_id: Str, role: Int, make_edit: fn(edit State)) -> Bool {
  var after = copy before, tx = saved_state.fake_tx(user_id, Moment.epoch(), role)
  make_edit(edit after)
  saved_state.run_rules(before, after, edit tx)
  tx.broken_rule is none
}

test "only a researcher or an admin can set someone else's name" {
  expect is_allowed("ann", current => current.names.put("ann", "Ann"))
  expect not is_allowed("bo", current => current.names.put("ann", "Ann"))
  expect is_allowed("bo", Role.researcher.rank(), current => current.names.put("ann", "Ann"))
}

fn led_by(lead_id: Str) -> Study {
  Study { lead_id, title: "Falls", briefing: "", criteria: Criteria {} }
}

test "only its lead changes a study" {
  expect is_allowed("ann", current => current.studies.remove("s"))
  expect not is_allowed("bo", current => current.studies.remove("s"))
  expect not is_allowed(each("ann", "bo"), current => current.studies.put("s", led_by("bo")))
  expect not is_allowed("bo", current => current.studies.put("t", led_by("ann")))
}

test "only its lead changes a study's statements" {
  statement = Statement { wording: "Walk daily.", place: 1 }
  expect is_allowed("ann", current => current.statements.put(("s", "2"), statement))
  expect not is_allowed("bo", current => current.statements.put(("s", "2"), statement))
}

fn put_statement(edit current: State, id: Str, wording: Wording, place: Int) {
  current.statements.put(("s", id), Statement { wording, place })
}

test "statements only change between rounds, and never once the study has finished" {
  stage = each(Stage.draft, Stage.rating, Stage.reviewing, Stage.finished)
  is_between_rounds = stage is :draft | :reviewing
  expect is_allowed("ann", stage: stage, current => put_statement(edit current, "1", "Run.", 1))
    == is_between_rounds
  expect is_allowed("ann", stage: stage, current => put_statement(edit current, "2", "Run.", 2))
    == is_between_rounds
}

test "a statement that has been asked isn't removed" {
  stage = each(Stage.draft, Stage.rating, Stage.reviewing, Stage.finished)
  expect is_allowed("ann", stage: stage, current => current.statements.remove(("s", "1")))
    == (stage is :draft)

  var before = sample(:reviewing)
  put_statement(edit before, "2", "Run.", 2)
  expect keeps_rules(before, "ann", 0, current => current.statements.remove(("s", "2")))
}

test "once round 1 has opened, no statement moves, and a new one goes last" {
  stage = each(Stage.draft, Stage.reviewing)
  (id, wording, place) = each(("1", Wording("Walk."), 5), ("0", "Run.", 0), ("0", "Run.", 1))
  expect is_allowed("ann", stage: stage, current => put_statement(edit current, id, wording, place))
    == (stage is :draft)
}

fn seat(is_active: Bool) -> Seat { Seat { name: "Someone", email: "a@example.com", is_active } }

test "only its lead changes a panel, though anyone may leave it" {
  expect is_allowed("ann", current => current.seats.put(("s", "cy"), seat(true)))
  expect is_allowed(each("ann", "bo"), current => current.seats.put(("s", "bo"), seat(false)))
  expect not is_allowed("cy", current => current.seats.put(("s", "cy"), seat(true)))
  expect not is_allowed("cy", current => current.seats.put(("s", "bo"), seat(false)))
}

test "a lead isn't on her own panel" {
  expect not is_allowed("ann", current => current.seats.put(("s", "ann"), seat(true)))
}

fn move_to(edit current: State, stage: Stage, round: Int) {
  current.studies.put("s", Study { ..led_by("ann"), stage, round })
}

test "the threshold is fixed once the first round has opened" {
  stage = each(Stage.draft, Stage.rating, Stage.reviewing, Stage.finished)
  criteria = each(Criteria { threshold: 60 }, Criteria { quorum: 2 })
  is_changed = is_allowed("ann", stage: stage, current => {
    _ = current.studies.update("s", study => { study.criteria = criteria })
  })

  expect is_changed == (stage is :draft)
}

test "rounds go in order, and a finished study stays finished" {
  expect is_allowed("ann", current => move_to(edit current, :rating, 1))
  expect is_allowed("ann", stage: :rating, current => close_with(edit current, [2]))
  expect not is_allowed("ann", current => move_to(edit current, :rating, 2))
  expect not is_allowed("ann", stage: :rating, current => move_to(edit current, :draft, 0))
  expect not is_allowed("ann", stage: :reviewing, current => move_to(edit current, :rating, 1))
  expect not is_allowed("ann", stage: :finished, current => move_to(edit current, :rating, 2))
  expect not is_allowed("ann", stage: :finished, current => current.studies.remove("s"))
}

test "what a round asked never changes" {
  expect not is_allowed(
    "ann",
    stage: :rating,
    current => current.questions.put(("s", "1", 1), "Run."),
  )
  expect not is_allowed("ann", stage: :rating, current => current.questions.remove(("s", "1", 1)))
  expect not is_allowed(
    "ann",
    stage: :rating,
    current => current.questions.put(("s", "2", 1), "Run."),
  )
}

fn answer(edit current: State, user_id: Str, rating: Rating = 9, wording: Wording = "Walk.") {
  opinion = Private(user_id, Opinion { rating, reason: "It works." })
  current.answers.put(("s", "1", 1, user_id), Answer { wording, opinion })
}

test "only a panelist answers, for themselves, and no answer is deleted" {
  expect is_allowed("bo", stage: :rating, current => answer(edit current, "bo"))
  victim = each("ann", "bo")
  expect not is_allowed("ann", stage: :rating, current => answer(edit current, victim))
  expect not is_allowed("cy", stage: :rating, current => answer(edit current, "cy"))
  expect not is_allowed(each("ann", "bo"), stage: :rating, current => {
    current.answers.remove(("s", "1", 1, "bo"))
  })
}

test "an answer is only given while its round is open" {
  stage = each(Stage.reviewing, Stage.finished)
  expect not is_allowed("bo", stage: stage, current => answer(edit current, "bo"))
}

test "an answer is to the wording that its round asked" {
  expect not is_allowed(
    "bo",
    stage: :rating,
    current => answer(edit current, "bo", wording: "Run."),
  )
}

fn record(edit current: State, ratings: [Rating], dropouts: Dropouts = Dropouts {}) {
  opinions = ratings.map(rating => Opinion { rating, reason: "It works." })
  current.outcomes.put(("s", "1", 1), Outcome { opinions, dropouts })
}

fn close_with(edit current: State, ratings: [Rating]) {
  move_to(edit current, :reviewing, 1)
  record(edit current, ratings)
}

test "a result only appears when its round closes, and never changes" {
  expect not is_allowed("ann", stage: :rating, current => record(edit current, [2]))
  expect not is_allowed("ann", stage: :reviewing, current => record(edit current, [9]))
  expect not is_allowed("ann", stage: :reviewing, current => current.outcomes.remove(("s", "1", 1)))
}

test "closing a round counts every answer" {
  expect not is_allowed("ann", stage: :rating, current => move_to(edit current, :reviewing, 1))
  expect not is_allowed("ann", stage: :rating, current => close_with(edit current, []))
  expect not is_allowed("ann", stage: :rating, current => close_with(edit current, [2, 2]))
}

// Returns whether Ann may make this edit after a round that gave the statement these ratings.
fn is_allowed_after(ratings: [Rating], dissenters_gone: Int, make_edit: fn(edit State)) -> Bool {
  var before = sample(:reviewing)
  record(edit before, ratings, dropouts: Dropouts {
    last_ratings: Tally { disagree: dissenters_gone },
  })

  keeps_rules(before, "ann", 0, make_edit)
}

test "a settled statement isn't reworded" {
  reworded = Statement { wording: "Run.", place: 1 }
  expect is_allowed_after([9, 9, 1], 0, current => current.statements.put(("s", "1"), reworded))
  expect not is_allowed_after([9, 9, 9], 0, current => current.statements.put(("s", "1"), reworded))
}

fn ask_again(edit current: State) {
  move_to(edit current, :rating, 2)
  current.questions.put(("s", "1", 2), "Walk.")
}

test "a settled statement is only asked again if it's flagged" {
  expect is_allowed_after([9, 9, 1], 0, ask_again)
  expect is_allowed_after([9, 9, 9], 2, ask_again)
  expect not is_allowed_after([9, 9, 9], 1, ask_again)
}
