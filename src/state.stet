// What the server saves. Rows are held in memory, and each change is synced to a log on disk before
// the reply is sent. rules.stet has what every change must keep true.
part outcomes
part rules

import email { Email }
import system
import time
import unicode
import server/members
import server/private_rows { Private }
import server/saved_state
import server/store
import ../share/consensus { Criteria, Dropouts, Rating, Tally, Verdict, Warning }
import ./counting { Vote }
import ./roles { Role }
import ./wordings

// A form shows the message that follows each `where`. Someone with no name goes by their address,
// however long that is.
pub type UserName = Text
  where not it.is_blank() and (it.char_count() <= 100 or Email.read(it) is not none),
    "Enter a name of up to 100 characters."

pub type Title = Text
  where not it.is_blank() and it.char_count() <= 150, "Enter a title of up to 150 characters."

pub type Briefing = Text where it.char_count() <= 3_000, "Keep this to 3,000 characters."

pub type Wording = Text
  where not it.is_blank() and it.char_count() <= 600, "Enter a statement of up to 600 characters."

pub type Note = Text where it.char_count() <= 1_000, "Keep the note to 1,000 characters."

// A study is `rating` while a round is open, and `reviewing` between rounds.
pub type Stage = draft | rating | reviewing | finished

// `round` is the latest that has opened, and 0 in a draft.
pub data Study {
  lead_id: Text,
  title: Title,
  briefing: Briefing,
  criteria: Criteria,
  stage: Stage = :draft,
  round: Int = 0,
}

pub data StudyIndexes { lead: store.Index<Text> }

pub StudyIndexes is store.Indexes<Text, Study> {
  fn add_keys(edit self, _id: Text, study: Study) { @lead.add(study.lead_id) }
}

// `wording` is what the next round will ask. Statements are listed in order of `place`.
// `again_in` is a round in which the lead wants it asked, although it's settled.
pub data Statement { wording: Wording, place: Int, again_in: Int? = none }

// `reading` finds a study's statements by how they read.
pub data StatementIndexes { reading: store.Index<(Text, Text)> }

pub StatementIndexes is store.Indexes<(Text, Text), Statement> {
  fn add_keys(edit self, key: (Text, Text), statement: Statement) {
    @reading.add((key.0, wordings.reading(statement.wording)))
  }
}

// A place on a panel. It stays when its holder leaves, since their ratings still count.
// `name` is whatever the lead typed, and is only for her. `group` is the id of one of the study's
// groups.
pub data Seat { name: UserName, email: Text, is_active: Bool = true, group: Int? = none }

pub data SeatIndexes { holder: store.Index<Text> }

pub SeatIndexes is store.Indexes<(Text, Text), Seat> {
  fn add_keys(edit self, key: (Text, Text), seat: Seat) {
    if seat.is_active { @holder.add(key.1) }
  }
}

// `due` is only a request. A round is open until its lead closes it.
pub data Round {
  opened: Moment,
  due: time.Date?,
  note: Note,
  reminded: Moment? = none,
  closing: Closing? = none,
}

// `respondents` answered something in the round. `dropouts` didn't, but had in an earlier one.
pub data Closing { at: Moment, respondents: Int, dropouts: Int, groups: List<GroupAttendance> = [] }
pub data GroupAttendance { name: Text, respondents: Int, dropouts: Int }

// A question is one statement as one round asked it. Its key is the study, the statement and the
// round.
pub type QuestionKey = (Text, Text, Int)

// `reading` finds a study's questions by how they read.
pub data QuestionIndexes { reading: store.Index<(Text, Text)> }

pub QuestionIndexes is store.Indexes<QuestionKey, Wording> {
  fn add_keys(edit self, key: QuestionKey, wording: Wording) {
    @reading.add((key.0, wordings.reading(wording)))
  }
}

pub type Reason = Text
  where not it.is_blank() and it.char_count() <= 1_000, "Give a reason, in up to 1,000 characters."

pub data Opinion { rating: Rating, reason: Reason }

// What an answer says. An abstention has no opinion.
pub data Content { opinion: Opinion? }

// Earlier releases saved just the opinion.
pub Content is store.Row {
  version = 2
  fn upgrade(take old: Opinion) -> Content { Content { opinion: old } }
}

// `wording` is the one that was on the panelist's screen. main.stet lists who can read `content`,
// so an abstention is as private as a rating.
pub data Answer { wording: Wording, content: Private<Content> }

pub Answer is store.Row { content as "opinion" }

// A question's key, and then the panelist.
pub type AnswerKey = (Text, Text, Int, Text)

// `giver` finds a panelist's answers in a study.
pub data AnswerIndexes { giver: store.Index<(Text, Text)> }

pub AnswerIndexes is store.Indexes<AnswerKey, Answer> {
  fn add_keys(edit self, key: AnswerKey, _answer: Answer) { @giver.add((key.0, key.3)) }
}

// What a round found about one statement. It says nothing of who gave what. `too_few` names the
// groups that gave too few ratings. If there are any, `groups` is left empty, since subtracting the
// others from the whole panel would give a small one away.
pub data Outcome {
  opinions: List<Opinion>,
  dropouts: Dropouts,
  groups: List<GroupOutcome> = [],
  too_few: List<Text> = [],
  abstained: Int = 0,
}

// One group's part of an outcome. Its ratings are in order, and are kept apart from their reasons.
pub data GroupOutcome { name: Text, ratings: List<Rating>, dropouts: Dropouts }

pub fn GroupOutcome.verdict(self, criteria: Criteria) -> Verdict {
  claim result == @verdict_with(criteria, Tally {})

  criteria.verdict(Tally.of(@ratings))
}

pub fn GroupOutcome.warning(self, criteria: Criteria) -> Warning? {
  spec apparent = @verdict_with(criteria, Tally {})
  spec last = @dropouts.last_ratings

  claim (result == :dropouts) == @is_undone_by_dropouts(criteria)

  // With no warning, its agreement would stand however those who last rated another wording rated.
  claim if result is none and apparent != :open {
    every returned: Tally {
      if returned.disagree >= last.disagree
          and returned.unsure >= last.unsure
          and returned.agree >= last.agree
          and returned.total() <= last.total() + @dropouts.of_other_wordings {
        @verdict_with(criteria, returned) == apparent
      }
    }
  }

  criteria.warning(Tally.of(@ratings), @dropouts)
}

// The group's verdict by the rule, with these ratings added to its own.
pub spec fn GroupOutcome.verdict_with(self, criteria: Criteria, added: Tally) -> Verdict {
  consensus.by_the_rule(
    criteria,
    @ratings.count(rating => rating <= 3) + added.disagree,
    @ratings.count(rating => 4 <= rating <= 6) + added.unsure,
    @ratings.count(rating => rating >= 7) + added.agree,
  )
}

pub spec fn GroupOutcome.is_undone_by_dropouts(self, criteria: Criteria) -> Bool {
  apparent = @verdict_with(criteria, Tally {})
  apparent != :open and @verdict_with(criteria, @dropouts.last_ratings) != apparent
}

pub fn Outcome.verdict(self, criteria: Criteria) -> Verdict {
  claim if not criteria.groups.is_empty() {
    (result is :accepted) == @all_groups_reach(criteria, :accepted)
      and (result is :rejected) == @all_groups_reach(criteria, :rejected)
  }

  if criteria.groups.is_empty() { return criteria.verdict(@tally()) }
  consensus.joint_verdict(@groups.map(group => group.verdict(criteria)))
}

pub spec fn Outcome.all_groups_reach(self, criteria: Criteria, verdict: Verdict) -> Bool {
  not @groups.is_empty()
    and every group in @groups { group.verdict_with(criteria, Tally {}) == verdict }
}

pub fn Outcome.warning(self, criteria: Criteria) -> Warning? {
  claim if @verdict(criteria) is :open { result is none }
  claim if not criteria.groups.is_empty() and @verdict(criteria) is not :open {
    (result == :dropouts) == (any group in @groups { group.is_undone_by_dropouts(criteria) })
      and (result is none) == (every group in @groups { group.warning(criteria) is none })
  }

  if criteria.groups.is_empty() { return criteria.warning(@tally(), @dropouts) }
  if @verdict(criteria) is :open { return none }
  consensus.joint_warning(@groups.map(group => group.warning(criteria)))
}

pub fn Outcome.tally(self) -> Tally {
  claim result.disagree == @opinions.count(opinion => opinion.rating <= 3)
  claim result.unsure == @opinions.count(opinion => 4 <= opinion.rating <= 6)
  claim result.agree == @opinions.count(opinion => opinion.rating >= 7)

  Tally.of(@opinions.map(opinion => opinion.rating))
}

pub type State {
  pub names: store.Table<Text, UserName> = store.Table(),  // by user
  pub studies: store.Table<Text, Study, store.InMemory, StudyIndexes> = store.Table(),

  // By study and id.
  pub statements: store.Table<(Text, Text), Statement, store.InMemory, StatementIndexes> =
    store.Table(),

  // By study and user.
  pub seats: store.Table<(Text, Text), Seat, store.InMemory, SeatIndexes> = store.Table(),
  pub rounds: store.Table<(Text, Int), Round> = store.Table(),  // by study and number
  pub questions: store.Table<QuestionKey, Wording, store.InMemory, QuestionIndexes> = store.Table(),
  pub answers: store.Table<AnswerKey, Answer, store.InMemory, AnswerIndexes> = store.Table(),
  pub outcomes: store.Table<QuestionKey, Outcome> = store.Table(),
}

pub State is store.Tables

pub const database = saved_state.Database<State>.new()

// Users sign in with an email address that they've shown is theirs. Their session is in a cookie.
pub const store_options: saved_state.Options = saved_state.Options {
  members: members.Options {
    token_transport: :cookie,
    names: :confirmed_emails,
    // So that an admin who leaves can be removed by another. Any admin can then demote or disable
    // the rest, so say that in your README.
    top_role: Role.admin.rank(),
  },
  // Closing a round copies all of its reasons in one change. Replacing panelists adds to those, so
  // no fixed limit is sure to be enough.
  max_change_bytes: system.no_limit,
}

// A study's statements, in the order that they're numbered, each with its id.
pub fn State.statements_of(self, study_id: Str) -> List<(Text, Statement)> {
  claim every (id, statement) in result {
    identical(@statements.row((study_id, id)), some(statement))
  }

  claim every id: Text {
    @statements.row((study_id, id)) is none or any row in result { row.0 == id }
  }

  claim every i in 1..result.size { result[i - 1].1.place <= result[i].1.place }

  rows = @statements.all().under(study_id).to_list().map(((key, statement)) => (key.1, statement))
  rows.sorted_by(((_, statement)) => statement.place)
}

pub spec fn State.same_statements_outside(self, earlier: State, study_id: Str) -> Bool {
  every key: (Text, Text) {
    key.0 == study_id or identical(@statements.row(key), earlier.statements.row(key))
  }
}

pub spec fn State.keeps_wordings_of(self, earlier: State) -> Bool {
  every key: (Text, Text) {
    if @statements.row(key) is some(row) { earlier.statements.row(key)?.wording == row.wording }
  }
}

// A statement that's placed after this goes last.
pub fn State.last_place(self, study_id: Str) -> Int {
  claim every id: Text {
    if @statements.row((study_id, id)) is some(row) { row.place <= result }
  }

  @statements.all().under(study_id).values().map(statement => statement.place).max() else 0
}

pub fn State.has_been_asked(self, study_id: Str, statement_id: Str) -> Bool {
  claim result == any round: Int { @questions.row((study_id, statement_id, round)) is not none }

  @questions.count_under((study_id, statement_id)) > 0
}

// How many of a study's statements read the same as `wording`.
pub fn State.count_alike(self, study_id: Str, wording: Str) -> Int {
  @statements.count_by(it => it.reading, (study_id, wordings.reading(wording)))
}

// The wordings in which a statement has been asked that read the same as `wording`, oldest first.
pub fn State.asked_alike(self, study_id: Str, statement_id: Str, wording: Str) -> List<Wording> {
  reading = wordings.reading(wording)
  @questions.all()
    .under((study_id, statement_id))
    .values()
    .filter(asked => wordings.reading(asked) == reading)
}

// The ids of the statements that have been asked in a wording that reads the same as this one.
pub fn State.asked_as(self, study_id: Str, wording: Str) -> List<Text> {
  @questions
    .all_with_key(it => it.reading, (study_id, wordings.reading(wording)))
    .keys()
    .map(key => key.1)
}

pub fn State.is_on_panel(self, user_id: Str, study_id: Str) -> Bool {
  @seats.get((study_id, user_id)) is some(seat) and seat.is_active
}

pub fn State.is_on_any_panel(self, user_id: Str) -> Bool {
  claim result == any study_id: Text { @seats.row((study_id, user_id))?.is_active == true }

  @seats.count_by(it => it.holder, user_id) > 0
}

pub fn State.group_of(self, user_id: Str, study_id: Str) -> Int? {
  @seats.get((study_id, user_id))?.group
}

pub fn State.has_answered(self, user_id: Str, study_id: Str) -> Bool {
  claim result == any key: AnswerKey {
    key.0 == study_id and key.3 == user_id and @answers.row(key) is not none
  }

  @answers.count_by(it => it.giver, (study_id, user_id)) > 0
}

// Every seat that a study has had, each with its holder's id.
fn State.all_seats(self, study_id: Str) -> List<(Text, Seat)> {
  @seats.all().under(study_id).to_list().map(((key, seat)) => (key.1, seat))
}

// Those that have this address, whatever its capitals.
pub fn State.seats_at(self, study_id: Str, email: Str) -> List<(Text, Seat)> {
  @all_seats(study_id).filter(((_, seat)) => unicode.equals_no_case(seat.email, email))
}

// The seats that are listed and counted, which is one for each address. Withdrawing an invitation
// removes the account and its name, and its seat then gives way to any newer account's. That holds
// even if an earlier release left it active.
pub fn State.seats_of(self, study_id: Str) -> List<(Text, Seat)> {
  @all_seats(study_id).filter(((id, seat)) => {
    @names.has(id)
      or @seats_at(study_id, seat.email).all(((other, _)) => other <= id and not @names.has(other))
  })
}

// The ids of the people who are on a study's panel now.
pub fn State.panelists_of(self, study_id: Str) -> List<Text> {
  @seats_of(study_id).filter(((_, seat)) => seat.is_active).map(((id, _)) => id)
}

// The ids of the statements that a round asked, in the order that they're numbered.
pub fn State.asked_in(self, study_id: Str, round: Int) -> List<Text> {
  @statements_of(study_id).map(((id, _)) => id).filter(id => @questions.has((study_id, id, round)))
}

pub fn State.round(self, study_id: Str, number: Int) -> Round {
  @rounds.get((study_id, number)) else panic("opening a round saves it")
}

pub fn State.wording_asked(self, question: QuestionKey) -> Wording {
  @questions.get(question) else panic("a round only has outcomes for what it asked")
}

// What the last closed round to ask a statement found.
pub fn State.latest_outcome(self, study_id: Str, statement_id: Str) -> Outcome? {
  @outcomes.get((study_id, statement_id, try @last_judged_in(study_id, statement_id)))
}

fn State.last_judged_in(self, study_id: Str, statement_id: Str) -> Int? {
  claim if result is some(round) { @outcomes.row((study_id, statement_id, round)) is not none }
  claim every round: Int {
    @outcomes.row((study_id, statement_id, round)) is none
      or (result is some(last) and round <= last)
  }

  @outcomes.all().under((study_id, statement_id)).keys().map(key => key.2).max()
}

pub fn State.is_settled(self, study_id: Str, study: Study, statement_id: Str) -> Bool {
  outcome = @latest_outcome(study_id, statement_id) else return false
  outcome.verdict(study.criteria) is not :open
}

pub fn State.is_flagged(self, study_id: Str, study: Study, statement_id: Str) -> Bool {
  outcome = @latest_outcome(study_id, statement_id) else return false
  outcome.warning(study.criteria) is not none
}

// How many of `statement_ids` a panelist has answered in a round.
pub fn State.answer_count(
  self,
  study_id: Str,
  statement_ids: [Text],
  round: Int,
  user_id: Str,
) -> Int {
  statement_ids.count(id => @answers.has((study_id, id, round, user_id)))
}
