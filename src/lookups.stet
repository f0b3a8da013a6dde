// Finds a study's statements, seats, rounds and answers among the saved rows.
part of state

// ## Statements

// `number` is what people know a statement by. It's its position in the study's list, from 1.
pub data Numbered { number: Int, id: Text, statement: Statement }

// A study's statements, in the order of their numbers.
pub fn State.statements_of(self, study_id: Str) -> List<Numbered> {
  claim every row in result {
    identical(@statements.row((study_id, row.id)), some(row.statement))
  }

  claim every id: Text {
    @statements.row((study_id, id)) is none or any row in result { row.id == id }
  }

  claim every i in 1..result.size { result[i - 1].statement.place <= result[i].statement.place }
  claim every i, row in result { row.number == i + 1 }

  rows = @statements.all().under(study_id).to_list().sorted_by(((_, statement)) => statement.place)
  List.filled_by(rows.size, i => Numbered { number: i + 1, id: rows[i].0.1, statement: rows[i].1 })
}

// A statement that's placed after this goes last.
pub fn State.last_place(self, study_id: Str) -> Int {
  claim every id: Text {
    if @statements.row((study_id, id)) is some(row) { row.place <= result }
  }

  @statements.all().under(study_id).values().map(statement => statement.place).max() else 0
}

pub fn State.has_been_asked(self, study_id: Str, statement_id: Str) -> Bool {
  claim result == any round: Int { @questions.row((study_id, statement_id, round)) is not none }

  @questions.count_under((study_id, statement_id)) > 0
}

pub spec fn State.same_statements_outside(self, earlier: State, study_id: Str) -> Bool {
  every key: (Text, Text) {
    key.0 == study_id or identical(@statements.row(key), earlier.statements.row(key))
  }
}

pub spec fn State.keeps_wordings_of(self, earlier: State) -> Bool {
  every key: (Text, Text) {
    if @statements.row(key) is some(row) { earlier.statements.row(key)?.wording == row.wording }
  }
}

// ## Seats

pub fn State.is_on_panel(self, user_id: Str, study_id: Str) -> Bool {
  @seats.get((study_id, user_id)) is some(seat) and seat.is_active
}

pub fn State.is_on_any_panel(self, user_id: Str) -> Bool {
  claim result == any study_id: Text { @seats.row((study_id, user_id))?.is_active == true }

  @seats.count_by(it => it.holder, user_id) > 0
}

pub fn State.group_of(self, user_id: Str, study_id: Str) -> Int? {
  @seats.get((study_id, user_id))?.group
}

// Every seat that a study has had, each with its holder's id.
fn State.all_seats(self, study_id: Str) -> List<(Text, Seat)> {
  @seats.all().under(study_id).to_list().map(((key, seat)) => (key.1, seat))
}

// Those that have this address, whatever its capitals.
pub fn State.seats_at(self, study_id: Str, email: Str) -> List<(Text, Seat)> {
  @all_seats(study_id).filter(((_, seat)) => unicode.equals_no_case(seat.email, email))
}

// The seats that are listed and counted, which is one for each address. Withdrawing an invitation
// removes the account and its name, and its seat then gives way to any newer account's. That holds
// even if an earlier release left it active. An account's id begins with the time when it was made,
// so `other <= id` holds unless the other account is newer.
pub fn State.seats_of(self, study_id: Str) -> List<(Text, Seat)> {
  @all_seats(study_id).filter(((id, seat)) => {
    @names.has(id)
      or @seats_at(study_id, seat.email).all(((other, _)) => other <= id and not @names.has(other))
  })
}

// The ids of the people who are on a study's panel now.
pub fn State.panelists_of(self, study_id: Str) -> List<Text> {
  @seats_of(study_id).filter(((_, seat)) => seat.is_active).map(((id, _)) => id)
}

// ## Rounds and answers

pub fn Study.is_round_open(self, round: Int) -> Bool { @stage is :rating and @round == round }

pub fn State.round(self, study_id: Str, number: Int) -> Round {
  @rounds.get((study_id, number)) else panic("opening a round saves it")
}

// The ids of the statements that a round asked, in the order that they're numbered.
pub fn State.asked_in(self, study_id: Str, round: Int) -> List<Text> {
  @statements_of(study_id).map(row => row.id).filter(id => @questions.has((study_id, id, round)))
}

pub fn State.wording_asked(self, question: QuestionKey) -> Wording {
  @questions.get(question) else panic("a round only has outcomes for what it asked")
}

pub fn State.has_answered(self, user_id: Str, study_id: Str) -> Bool {
  claim result == any key: AnswerKey {
    key.0 == study_id and key.3 == user_id and @answers.row(key) is not none
  }

  @answers.count_by(it => it.giver, (study_id, user_id)) > 0
}

// How many of `statement_ids` a panelist has answered in a round.
pub fn State.answer_count(
  self,
  study_id: Str,
  statement_ids: [Text],
  round: Int,
  user_id: Str,
) -> Int {
  statement_ids.count(id => @answers.has((study_id, id, round, user_id)))
}
