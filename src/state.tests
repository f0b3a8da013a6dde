// These tests break each rule in `State.rules` on purpose. The mutations never do, so nothing else
// would notice if a rule were weakened or removed.

// Returns whether the rules let `user_id` make this edit, starting from a State in which Ann leads
// a study that has Bo on its panel.
fn is_allowed(user_id: Str, role: Int = 0, make_edit: fn(edit State)) -> Bool {
  var before = State {}
  before.studies.insert("s", led_by("ann"))
  before.seats.insert(("s", "bo"), seat(true))
  var after = copy before, tx = saved_state.fake_tx(user_id, Moment.epoch(), role)
  make_edit(edit after)
  saved_state.run_rules(before, after, edit tx)
  tx.broken_rule is none  // It's an Error, whose text() is the rule's message, or else its name.
}

test "only a researcher or an admin can set someone else's name" {
  expect is_allowed("ann", current => current.names.put("ann", "Ann"))
  expect not is_allowed("bo", current => current.names.put("ann", "Ann"))
  expect is_allowed("bo", Role.researcher.rank(), current => current.names.put("ann", "Ann"))
}

fn led_by(lead_id: Str) -> Study {
  Study { lead_id, title: "Falls", briefing: "", criteria: Criteria {} }
}

test "only its lead changes a study" {
  expect is_allowed("ann", current => current.studies.remove("s"))
  expect not is_allowed("bo", current => current.studies.remove("s"))
  expect not is_allowed(each("ann", "bo"), current => current.studies.put("s", led_by("bo")))
  expect not is_allowed("bo", current => current.studies.put("t", led_by("ann")))
}

test "only its lead changes a study's statements" {
  statement = Statement { wording: "Walk daily.", place: 1 }
  expect is_allowed("ann", current => current.statements.put(("s", "2"), statement))
  expect not is_allowed("bo", current => current.statements.put(("s", "2"), statement))
}

fn seat(is_active: Bool) -> Seat { Seat { name: "Someone", email: "a@example.com", is_active } }

test "only its lead changes a panel, though anyone may leave it" {
  expect is_allowed("ann", current => current.seats.put(("s", "cy"), seat(true)))
  expect is_allowed(each("ann", "bo"), current => current.seats.put(("s", "bo"), seat(false)))
  expect not is_allowed("cy", current => current.seats.put(("s", "cy"), seat(true)))
  expect not is_allowed("cy", current => current.seats.put(("s", "bo"), seat(false)))
}

test "a lead isn't on her own panel" {
  expect not is_allowed("ann", current => current.seats.put(("s", "ann"), seat(true)))
}
