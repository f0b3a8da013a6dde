// These tests break each rule in rules.stet on purpose. The mutations never do, so nothing else
// would notice if a rule were weakened or removed. Each names the rule that has to refuse the
// change, so that another rule can't cover for it.
import ./helpers { named }
import ./results

// Ann leads a study, and Bo is on its panel. Unless it's a draft, round 1 has asked one statement,
// and he has answered.
fn sample(stage: Stage) -> State {
  var current = State {}
  current.studies.insert("s", led_by("ann"))
  current.seats.insert(("s", "bo"), seat(true))
  put_statement(edit current, "1", "Walk.", 1)
  if stage is :draft { return current }

  open_round(edit current, 1)
  answer(edit current, "bo", rating: 2)
  if stage is :rating { return current }

  close_with(edit current, [2])
  move_to(edit current, stage, 1)
  current
}

fn is_allowed(
  user_id: Str,
  role: Int = 0,
  stage: Stage = :draft,
  make_edit: fn(edit State),
) -> Bool {
  broken_rule(sample(stage), user_id, role, make_edit) is none
}

// `words` are from the rule's name.
fn breaks(
  words: Str,
  user_id: Str = "ann",
  stage: Stage = :draft,
  make_edit: fn(edit State),
) -> Bool {
  broken_rule(sample(stage), user_id, 0, make_edit)?.contains(words) == true
}

fn broken_rule(before: State, user_id: Str, role: Int, make_edit: fn(edit State)) -> Text? {
  var after = copy before, tx = saved_state.fake_tx(user_id, Moment.epoch(), role)
  make_edit(edit after)
  saved_state.run_rules(before, after, edit tx)
  tx.broken_rule.map(name => "{name}")
}

test "only a researcher or an admin can set someone else's name" {
  expect is_allowed("ann", current => current.names.put("ann", "Ann"))
  expect breaks("else's name", user_id: "bo", current => current.names.put("ann", "Ann"))
  expect is_allowed("bo", Role.researcher.rank(), current => current.names.put("ann", "Ann"))
}

// ## Studies and panels

fn led_by(lead_id: Str) -> Study {
  Study { lead_id, title: "Falls", briefing: "", criteria: Criteria {} }
}

test "only its lead changes a study" {
  rule = "only its lead changes a study"
  expect is_allowed("ann", current => current.studies.remove("s"))
  expect breaks(rule, user_id: "bo", current => current.studies.remove("s"))
  expect breaks(rule, user_id: each("ann", "bo"), current => current.studies.put("s", led_by("bo")))
  expect breaks(rule, user_id: "bo", current => current.studies.put("t", led_by("ann")))
}

test "only its lead changes a study's statements and rounds" {
  rule = "only its lead changes a study"
  expect is_allowed("ann", add_statement)
  expect breaks(rule, user_id: "bo", add_statement)
  expect is_allowed("ann", stage: :rating, remind)
  expect breaks(rule, user_id: "bo", stage: :rating, remind)
}

fn seat(is_active: Bool, email: Str = "bo@example.com") -> Seat {
  Seat { name: "Someone", email, is_active }
}

test "only its lead changes a panel, though anyone may leave it" {
  rule = "only its lead changes a panel"
  expect is_allowed("ann", current => current.seats.put(("s", "cy"), seat(true, "cy@example.com")))
  expect is_allowed(each("ann", "bo"), current => current.seats.put(("s", "bo"), seat(false)))
  expect breaks(rule, user_id: "cy", current => current.seats.put(("s", "cy"), seat(true)))
  expect breaks(rule, user_id: "cy", current => current.seats.put(("s", "bo"), seat(false)))
}

test "seating someone gives their account no name but its address" {
  role = each(Role.researcher, Role.admin).rank()
  var before = sample(:draft), tx = saved_state.fake_tx("ann", Moment.epoch(), role)
  id = members.add_account(edit tx, "cy@example.com", members.no_password(), database).id
  (was_named, name) = (each(false, true), each(UserName("cy@example.com"), "Someone"))
  if was_named { before.names.put(id, name) }
  var after = copy before
  after.names.put(id, name)
  after.seats.put(("s", id), seat(true, "cy@example.com"))
  saved_state.run_rules(before, after, edit tx)
  broken = tx.broken_rule.map(rule => "{rule}")
  if was_named or name == "cy@example.com" {
    expect broken is none
  } else {
    expect broken == "seating someone gives their account no name but its address"
  }
}

test "a lead isn't on her own panel" {
  expect breaks("her own panel", current => current.seats.put(("s", "ann"), seat(true)))
}

// The rule that's broken by a change that gives Cy a role, and takes his seat from `was_active` to
// `is_active`.
fn broken_by_role(role: Role, was_active: Bool?, is_active: Bool) -> Text? {
  var before = sample(:draft), tx = saved_state.fake_tx("ann", Moment.epoch())
  id = members.add_account(edit tx, "cy@example.com", members.no_password(), database).id
  members.set_role(edit tx, id, role.rank(), members.allowed_by_app(), database)
  if was_active is some(active) { before.seats.put(("s", id), seat(active, "cy@example.com")) }
  var after = copy before
  after.seats.put(("s", id), seat(is_active, "cy@example.com"))
  saved_state.run_rules(before, after, edit tx)
  tx.broken_rule.map(name => "{name}")
}

test "an admin isn't seated, but can give up a seat" {
  was_active = each(none, some(false))
  expect broken_by_role(each(Role.member, Role.researcher), was_active, true) is none
  expect broken_by_role(:admin, was_active, true) == "an admin isn't seated"
  expect broken_by_role(:admin, true, false) is none
}

test "a panelist isn't made an admin" {
  expect broken_by_role(:researcher, true, true) is none
  expect broken_by_role(:admin, false, false) is none
  expect broken_by_role(:admin, true, true) == "a panelist isn't made an admin"
}

test "an address isn't on a panel twice" {
  second = seat(true, each("bo@example.com", "BO@Example.com"))
  expect breaks("on a panel twice", current => current.seats.put(("s", "bo2"), second))
  expect is_allowed("ann", current => {
    current.seats.put(("s", "bo"), seat(false))
    current.seats.put(("s", "bo2"), second)
  })

  // If an earlier release saved such a pair, either can still be vacated.
  var before = sample(:draft)
  before.seats.put(("s", "bo2"), second)
  holder = each("bo", "bo2")
  expect broken_rule(before, "ann", 0, current => current.seats.put(("s", holder), seat(false)))
    is none
}

test "of two seats that an earlier release gave one address, only the newer is listed and counted" {
  var saved = sample(:draft)  // Bo's first account has no name, since it was withdrawn.
  (is_active, has_account) = (each(true, false), each(true, false))
  newer = seat(is_active, "BO@example.com")
  saved.seats.put(("s", "bo2"), newer)
  if has_account { saved.names.put("bo2", "Bo") }
  expect saved.seats_of("s") == [("bo2", newer)]
  expect saved.panelists_of("s").size == (if is_active { 1 } else { 0 })
}

test "a seat is kept once round 1 has opened" {
  stage = each(Stage.rating, Stage.reviewing, Stage.finished)
  expect is_allowed("ann", current => current.seats.remove(("s", "bo")))
  expect breaks("a seat is kept", stage: stage, current => current.seats.remove(("s", "bo")))
}

test "a finished study's seats can only be vacated" {
  rule = "can only be vacated"
  expect is_allowed(
    each("ann", "bo"),
    stage: :finished,
    current => current.seats.put(("s", "bo"), seat(false)),
  )

  is_active = each(true, false)
  newcomer = seat(is_active, "cy@example.com")
  expect breaks(rule, stage: :finished, current => current.seats.put(("s", "cy"), newcomer))
  renamed = Seat { ..seat(is_active), name: "Someone else" }
  expect breaks(rule, stage: :finished, current => current.seats.put(("s", "bo"), renamed))

  var before = sample(:finished)
  before.seats.put(("s", "bo"), seat(false))
  expect broken_rule(before, "ann", 0, current => current.seats.put(("s", "bo"), seat(true)))
      ?.contains(rule)
    == true
}

fn regroup(edit current: State, user_id: Str, group: Int?, is_active: Bool = true) {
  current.seats.put(("s", user_id), Seat { ..seat(is_active, "{user_id}@example.com"), group })
}

test "nobody's group changes once they've answered" {
  var before = sample(each(Stage.rating, Stage.reviewing))
  for user_id in ["bo", "cy"] {
    regroup(edit before, user_id, 0, is_active: each(true, false))
  }

  expect broken_rule(before, "ann", 0, current => regroup(edit current, "cy", 1)) is none
  expect broken_rule(before, "ann", 0, current => regroup(edit current, "bo", 0)) is none

  group = each(some(1), none)
  expect broken_rule(before, "ann", 0, current => regroup(edit current, "bo", group))
    == "nobody's group changes once they've answered"
}

test "a seat that an earlier release gave an admin, or gave twice, can still be put in a group" {
  var before = sample(:draft), tx = saved_state.fake_tx("ann", Moment.epoch())
  id = members.add_account(edit tx, "cy@example.com", members.no_password(), database).id
  members.set_role(edit tx, id, Role.admin.rank(), members.allowed_by_app(), database)
  before.seats.put(("s", id), seat(true, "cy@example.com"))
  before.seats.put(("s", "bo2"), seat(true))
  var after = copy before
  for holder in [id, "bo2"] {
    _ = after.seats.update(("s", holder), held => { held.group = 1 })
  }

  expect no_admin_is_seated(before, after, tx.members) and addresses_differ(before, after)

  for holder in [id, "bo2"] {
    _ = after.seats.update(("s", holder), held => { held.name = "Al" })
  }

  expect not no_admin_is_seated(before, after, tx.members) and not addresses_differ(before, after)
}

test "the threshold is fixed once the first round has opened, and so are the groups" {
  criteria = each(Criteria { threshold: 60 }, Criteria { quorum: 2 }, named(["Carers", "Patients"]))
  revised = Study { ..led_by("ann"), criteria }
  expect is_allowed("ann", current => current.studies.put("s", revised))

  stage = each(Stage.rating, Stage.reviewing, Stage.finished)
  expect breaks("the threshold is fixed", stage: stage, current => current.studies.put("s", Study {
    ..revised,
    stage,
    round: 1,
  }))
}

fn rebrief(edit current: State) {
  _ = current.studies.update("s", study => { study.briefing = "Rate for hospitals." })
}

test "the briefing only changes between rounds, and never once the study has finished" {
  rule = "the briefing only changes"
  expect is_allowed("ann", stage: each(Stage.draft, Stage.reviewing), rebrief)
  expect breaks(rule, stage: each(Stage.rating, Stage.finished), rebrief)
  expect breaks(rule, stage: :rating, current => {
    close_with(edit current, [2])
    rebrief(edit current)
  })

  expect breaks(rule, stage: :reviewing, current => {
    move_to(edit current, :finished, 1)
    rebrief(edit current)
  })
}

// ## Statements

fn put_statement(edit current: State, id: Str, wording: Wording, place: Int) {
  current.statements.put(("s", id), Statement { wording, place })
}

fn add_statement(edit current: State) { put_statement(edit current, "2", "Swim.", 2) }
fn reword(edit current: State) { put_statement(edit current, "1", "Run.", 1) }

test "statements only change between rounds, and never once the study has finished" {
  between = each(Stage.draft, Stage.reviewing)
  expect is_allowed("ann", stage: between, add_statement)
    and is_allowed("ann", stage: between, reword)

  (rule, stage) = ("only change between rounds", each(Stage.rating, Stage.finished))
  expect breaks(rule, stage: stage, add_statement) and breaks(rule, stage: stage, reword)
  expect breaks(rule, stage: stage, current => current.statements.remove(("s", "1")))
}

test "a statement that has been asked isn't removed" {
  expect is_allowed("ann", current => current.statements.remove(("s", "1")))
  expect breaks(
    "isn't removed",
    stage: :reviewing,
    current => current.statements.remove(("s", "1")),
  )

  var before = sample(:reviewing)
  add_statement(edit before)
  expect broken_rule(before, "ann", 0, current => current.statements.remove(("s", "2"))) is none
}

test "once round 1 has opened, no statement moves, and a new one goes last" {
  (id, wording, place) = each(("1", Wording("Walk."), 5), ("0", "Run.", 0), ("0", "Run.", 1))
  expect is_allowed("ann", current => put_statement(edit current, id, wording, place))
  expect breaks(
    "no statement moves",
    stage: :reviewing,
    current => put_statement(edit current, id, wording, place),
  )
}

test "no two of a study's statements read the same" {
  lookalike = each(Wording("Walk."), "Walk.\u{a0}", "Wa\u{200b}lk.")
  expect breaks("read the same", current => put_statement(edit current, "2", lookalike, 2))

  // If an earlier release saved such a pair, either can still be moved or reworded.
  var before = sample(:draft)
  put_statement(edit before, "2", lookalike, 2)
  expect broken_rule(before, "ann", 0, current => put_statement(edit current, "2", lookalike, 0))
    is none
  expect broken_rule(before, "ann", 0, reword) is none
}

test "going back to an earlier text is going back to that wording" {
  var before = sample(:reviewing)
  if each(false, true) { reword(edit before) }
  expect broken_rule(before, "ann", 0, current => put_statement(edit current, "1", "Walk.", 1))
    is none
  expect broken_rule(
    before,
    "ann",
    0,
    current => put_statement(edit current, "1", "Wa\u{ad}lk.", 1),
  ) == "going back to an earlier text is going back to that wording"
}

test "a text that has been asked stays with its statement" {
  var before = sample(:reviewing)
  reword(edit before)
  if each(false, true) { add_statement(edit before) }
  text = each(Wording("Walk."), "Wa\u{ad}lk.")
  expect broken_rule(before, "ann", 0, current => put_statement(edit current, "2", text, 2))
    == "a text that has been asked stays with its statement"

  // If an earlier release moved one, that statement can still be reworded.
  put_statement(edit before, "2", text, 2)
  expect broken_rule(before, "ann", 0, current => put_statement(edit current, "2", "Nap.", 2))
    is none
}

// ## Rounds

fn move_to(edit current: State, stage: Stage, round: Int) {
  current.studies.put("s", Study { ..led_by("ann"), stage, round })
}

fn new_round() -> Round { Round { opened: Moment.epoch(), due: none, note: "" } }

fn open_round(edit current: State, round: Int) {
  move_to(edit current, :rating, round)
  current.rounds.put(("s", round), new_round())
  current.questions.put(("s", "1", round), "Walk.")
}

fn remind(edit current: State) {
  _ = current.rounds.update(("s", 1), round => { round.reminded = Moment.epoch() })
}

fn set_figures(edit current: State, respondents: Int, round: Int = 1) {
  closing = Closing { at: Moment.epoch(), respondents, dropouts: 0 }
  _ = current.rounds.update(("s", round), saved => { saved.closing = closing })
}

test "rounds go in order, and a finished study stays finished" {
  rule = "rounds go in order"
  expect is_allowed("ann", current => open_round(edit current, 1))
  expect is_allowed("ann", stage: :rating, current => close_with(edit current, [2]))
  expect is_allowed("ann", stage: :reviewing, current => move_to(edit current, :finished, 1))
  expect breaks(rule, current => open_round(edit current, 2))
  expect breaks(rule, stage: :rating, current => move_to(edit current, :draft, 0))
  expect breaks(rule, stage: :reviewing, current => move_to(edit current, :rating, 1))
  expect breaks(rule, stage: :finished, current => open_round(edit current, 2))
  expect not is_allowed("ann", stage: :finished, current => current.studies.remove("s"))
}

test "a round is saved as it opens, and gets its figures as it closes" {
  rule = "a round is saved as it opens"
  expect breaks(rule, current => current.rounds.put(("s", 1), new_round()))
  expect breaks(rule, current => {
    open_round(edit current, 1)
    if each(true, false) { current.rounds.remove(("s", 1)) } else { set_figures(edit current, 1) }
  })

  expect breaks(rule, stage: :rating, current => set_figures(edit current, 1))
  expect breaks(rule, stage: :rating, current => current.rounds.remove(("s", 1)))
  expect breaks(rule, stage: :rating, current => {
    current.rounds.put(("s", 1), Round { ..new_round(), opened: Moment.epoch() + 1h })
  })

  expect breaks(rule, stage: :rating, current => {
    move_to(edit current, :reviewing, 1)
    record(edit current, [2])
  })
}

test "a closed round never changes" {
  (rule, stage) = ("and then never changes", each(Stage.reviewing, Stage.finished))
  expect breaks(rule, stage: stage, current => set_figures(edit current, 7))
  expect breaks(rule, stage: stage, remind)
  expect breaks(rule, stage: stage, current => current.rounds.put(("s", 1), new_round()))
  expect breaks(rule, stage: stage, current => current.rounds.remove(("s", 1)))
}

test "what a round asked never changes" {
  rule = "what a round asked"
  expect breaks(rule, stage: :rating, current => current.questions.put(("s", "1", 1), "Run."))
  expect breaks(rule, stage: :rating, current => current.questions.remove(("s", "1", 1)))
  expect breaks(rule, stage: :rating, current => current.questions.put(("s", "2", 1), "Run."))
}

test "a round only asks the study's own statements, as they're worded" {
  expect breaks("the study's own statements", current => {
    open_round(edit current, 1)
    current.questions.put(("s", each("1", "2"), 1), "Run.")
  })
}

// ## Answers

fn answer(edit current: State, user_id: Str, rating: Rating = 9, wording: Wording = "Walk.") {
  content = Private(user_id, Content { opinion: Opinion { rating, reason: "It works." } })
  current.answers.put(("s", "1", 1, user_id), Answer { wording, content })
}

fn abstain(edit current: State, user_id: Str, wording: Wording = "Walk.") {
  content = Private(user_id, Content { opinion: none })
  current.answers.put(("s", "1", 1, user_id), Answer { wording, content })
}

test "only a panelist answers, for themselves, and no answer is deleted" {
  rule = "only a panelist answers"
  expect is_allowed("bo", stage: :rating, current => answer(edit current, "bo"))
  victim = each("ann", "bo")
  expect breaks(rule, stage: :rating, current => answer(edit current, victim))
  expect breaks(rule, user_id: "cy", stage: :rating, current => answer(edit current, "cy"))
  expect breaks(rule, user_id: each("ann", "bo"), stage: :rating, current => {
    current.answers.remove(("s", "1", 1, "bo"))
  })
}

test "in a study that has groups, only someone in one of them answers" {
  var before = sample(:rating)
  _ = before.studies.update("s", study => { study.criteria = named(["Carers", "Patients"]) })
  group = each(some(1), some(2), none)
  regroup(edit before, "cy", group)
  broken = broken_rule(before, "cy", 0, current => answer(edit current, "cy"))
  if group == 1 {
    expect broken is none
  } else {
    expect broken == "in a study that has groups, only someone in one of them answers"
  }
}

test "an answer is only given while its round is open" {
  stage = each(Stage.reviewing, Stage.finished)
  expect breaks(
    "while its round is open",
    user_id: "bo",
    stage: stage,
    current => answer(edit current, "bo"),
  )
}

test "an answer is to the wording that its round asked" {
  expect breaks(
    "to the wording",
    user_id: "bo",
    stage: :rating,
    current => answer(edit current, "bo", wording: "Run."),
  )
}

// ## Results

fn record(edit current: State, ratings: [Rating], dropouts: Dropouts = Dropouts {}) {
  opinions = ratings.map(rating => Opinion { rating, reason: "It works." })
  current.outcomes.put(("s", "1", 1), Outcome { opinions, dropouts })
}

fn close_with(edit current: State, ratings: [Rating]) {
  move_to(edit current, :reviewing, 1)
  set_figures(edit current, 1)
  record(edit current, ratings)
}

test "a result only appears when its round closes, and never changes" {
  rule = "a result only appears"
  expect breaks(rule, stage: :rating, current => record(edit current, [2]))
  expect breaks(rule, stage: :reviewing, current => record(edit current, [9]))
  expect breaks(rule, stage: :reviewing, current => current.outcomes.remove(("s", "1", 1)))
}

test "closing a round gives each of its questions a result" {
  expect breaks("gives each of its questions", stage: :rating, current => {
    move_to(edit current, :reviewing, 1)
    set_figures(edit current, 1)
  })
}

test "a result has just the ratings and reasons of the saved answers" {
  rule = "of the saved answers"
  expect breaks(rule, stage: :rating, current => close_with(edit current, []))
  expect breaks(rule, stage: :rating, current => close_with(edit current, [2, 2]))
  expect breaks(rule, stage: :rating, current => close_with(edit current, [each(1, 9)]))
  expect breaks(rule, stage: :rating, current => {
    close_with(edit current, [2])
    _ = current.outcomes.update(("s", "1", 1), found => {
      found.opinions[0].reason = "Bo says so."
    })
  })
}

test "a result has just the abstentions of the saved answers, and none as a rating" {
  var before = sample(:rating)
  abstain(edit before, "cy")
  ratings: List<Rating> = if each(true, false) { [2] } else { [2, 5] }
  abstained = each(0, 1, 2)
  broken = broken_rule(before, "ann", 0, current => {
    close_with(edit current, ratings)
    _ = current.outcomes.update(("s", "1", 1), found => { found.abstained = abstained })
  })

  if ratings == [2] and abstained == 1 {
    expect broken is none
  } else {
    expect broken?.contains("abstentions and dropouts of the saved answers") == true
  }
}

test "a result has just the dropouts of the saved answers" {
  // Bo rated it 2 in round 1, and gives no answer in round 2.
  var before = sample(:reviewing)
  open_round(edit before, 2)
  true_dropouts = Dropouts { last_ratings: Tally { disagree: 1 } }
  dropouts = each(
    true_dropouts,
    Dropouts {},
    Dropouts { last_ratings: Tally { agree: 1 } },
    Dropouts { last_ratings: Tally { disagree: 2 } },
    Dropouts { of_other_wordings: 1 },
  )

  broken = broken_rule(before, "ann", 0, current => {
    move_to(edit current, :reviewing, 2)
    set_figures(edit current, 0, round: 2)
    current.outcomes.put(("s", "1", 2), Outcome { opinions: [], dropouts })
  })

  if dropouts == true_dropouts {
    expect broken is none
  } else {
    expect broken?.contains("dropouts of the saved answers") == true
  }
}

test "a round that an earlier release closed gains no flag for a dissenter who abstained" {
  var saved = sample(:reviewing)  // Bo rated it 2 in round 1.
  open_round(edit saved, 2)
  for user_id in ["bo", "cy", "di", "ed"] {
    opinion = if user_id == "bo" { none } else { some(Opinion { rating: 8, reason: "It works." }) }
    content = Private(user_id, Content { opinion })
    saved.answers.put(("s", "1", 2, user_id), Answer { wording: "Walk.", content })
  }

  study = Study {
    ..led_by("ann"),
    criteria: Criteria { threshold: 80 },
    stage: :reviewing,
    round: 2,
  }

  saved.studies.put("s", study)
  counted_now = saved.outcome_of(("s", "1", 2)) else panic("it was asked")
  expect counted_now.flag_kind(study.criteria) == :dropouts

  saved.outcomes.put(("s", "1", 2), Outcome { ..counted_now, dropouts: Dropouts {} })
  found = results.findings(saved, "s", study, "1")[1]
  expect found.verdict is :accepted and found.abstained == 1 and found.flag is none
  expect not saved.is_flagged("s", study, "1")
}

test "a result has no group's figures if one gave too few ratings" {
  var before = sample(:rating)
  _ = before.studies.update("s", study => { study.criteria = named(["Carers", "Patients"]) })
  regroup(edit before, "bo", 1)
  bos = GroupOutcome { name: "Patients", ratings: [2], dropouts: Dropouts {} }
  (has_figures, is_marked) = (each(true, false), each(true, false))
  broken = broken_rule(before, "ann", 0, current => {
    _ = current.studies.update("s", study => { study.stage = :reviewing })
    set_figures(edit current, 1)
    record(edit current, [2])
    _ = current.outcomes.update(("s", "1", 1), found => {
      if has_figures { found.groups.push(bos) }
      if is_marked { found.too_few = ["Carers", "Patients"] }
    })
  })

  if is_marked and not has_figures {
    expect broken is none
  } else {
    expect broken?.contains("of the saved answers") == true
  }
}

// No change can save such an answer. If one were there, the count would leave it out.
test "closing a round counts every answer" {
  var before = sample(:rating)
  if each(true, false) {
    answer(edit before, "cy", wording: "Run.")
  } else {
    abstain(edit before, "cy", wording: "Run.")
  }

  expect broken_rule(before, "ann", 0, current => close_with(edit current, [2]))
    == "closing a round counts every answer"
}

// The rule that Ann's edit breaks, after a round that gave the statement these ratings.
fn broken_after(ratings: [Rating], dissenters_gone: Int, make_edit: fn(edit State)) -> Text? {
  var before = sample(:reviewing)
  record(edit before, ratings, dropouts: Dropouts {
    last_ratings: Tally { disagree: dissenters_gone },
  })

  broken_rule(before, "ann", 0, make_edit)
}

test "a settled statement isn't reworded" {
  expect broken_after([9, 9, 1], 0, reword) is none
  expect broken_after([9, 9, 9], 0, reword) == "a settled statement isn't reworded"
}

fn ask_again(edit current: State) { open_round(edit current, 2) }

test "a settled statement is only asked again if it's flagged" {
  expect broken_after([9, 9, 1], 0, ask_again) is none
  expect broken_after([9, 9, 9], 2, ask_again) is none
  expect broken_after([9, 9, 9], 1, ask_again)
    == "a settled statement is only asked again if it's flagged"
}

test "a round asks every statement that isn't settled" {
  rule = "a round asks every statement that isn't settled"
  expect broken_after([9, 9, 9], 0, ask_nothing) is none
  expect broken_after([9, 9, 1], 0, ask_nothing) == rule

  var before = sample(:reviewing)
  add_statement(edit before)
  expect broken_rule(before, "ann", 0, ask_again) == rule
}

fn ask_nothing(edit current: State) {
  move_to(edit current, :rating, 2)
  current.rounds.put(("s", 2), new_round())
}
