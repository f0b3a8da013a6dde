// What the server saves. Rows are held in memory, and each change is synced to a log on disk before
// the reply is sent. The code that reads the rows is in the parts below, and rules.stet has what
// every change must keep true.
part judging
part lookalikes
part lookups
part outcomes
part rules

import email { Email }
import system
import time
import unicode
import server/members
import server/private_rows { Private }
import server/saved_state
import server/store
import ../share/consensus { Criteria, Dropouts, FlagKind, Rating, Tally, Verdict }
import ./counting { Vote }
import ./roles { Role }
import ./wordings

// A form shows the message that follows each `where`. Someone with no name goes by their address,
// however long that is.
pub type UserName = Text
  where not it.is_blank() and (it.char_count() <= 100 or Email.read(it) is not none),
    "Enter a name of up to 100 characters."

pub type Title = Text
  where not it.is_blank() and it.char_count() <= 150, "Enter a title of up to 150 characters."

pub type Briefing = Text where it.char_count() <= 3_000, "Keep this to 3,000 characters."

pub type Wording = Text
  where not it.is_blank() and it.char_count() <= 600, "Enter a statement of up to 600 characters."

pub type Note = Text where it.char_count() <= 1_000, "Keep the note to 1,000 characters."

// A study is `rating` while a round is open, and `reviewing` between rounds.
pub type Stage = draft | rating | reviewing | finished

// `round` is the latest that has opened, and 0 in a draft.
pub data Study {
  lead_id: Text,
  title: Title,
  briefing: Briefing,
  criteria: Criteria,
  stage: Stage = :draft,
  round: Int = 0,
}

pub data StudyIndexes { lead: store.Index<Text> }

pub StudyIndexes is store.Indexes<Text, Study> {
  fn add_keys(edit self, _id: Text, study: Study) { @lead.add(study.lead_id) }
}

// `wording` is what the next round will ask. Statements are listed in order of `place`.
// `again_in` is a round in which the lead wants it asked, although it's settled.
pub data Statement { wording: Wording, place: Int, again_in: Int? = none }

// `reading` finds a study's statements by how they read.
pub data StatementIndexes { reading: store.Index<(Text, Text)> }

pub StatementIndexes is store.Indexes<(Text, Text), Statement> {
  fn add_keys(edit self, key: (Text, Text), statement: Statement) {
    @reading.add((key.0, wordings.reading(statement.wording)))
  }
}

// A place on a panel. It stays when its holder leaves, since their ratings still count.
// `name` is whatever the lead typed, and is only for her. `group` is the id of one of the study's
// groups.
pub data Seat { name: UserName, email: Text, is_active: Bool = true, group: Int? = none }

pub data SeatIndexes { holder: store.Index<Text> }

pub SeatIndexes is store.Indexes<(Text, Text), Seat> {
  fn add_keys(edit self, key: (Text, Text), seat: Seat) {
    if seat.is_active { @holder.add(key.1) }
  }
}

// `due` is only a request. A round is open until its lead closes it.
pub data Round {
  opened: Moment,
  due: time.Date?,
  note: Note,
  reminded: Moment? = none,
  closing: Closing? = none,
}

// `respondents` answered something in the round. `dropouts` is the saved name for its absentees,
// who answered nothing in it but had in an earlier one. The report has them as "Dropped out". They
// aren't a statement's `Dropouts`, who may have abstained on it or answered others.
pub data Closing { at: Moment, respondents: Int, dropouts: Int, groups: List<GroupAttendance> = [] }

// The same two counts for one group.
pub data GroupAttendance { name: Text, respondents: Int, dropouts: Int }

// A question is one statement as one round asked it. Its key is the study, the statement and the
// round.
pub type QuestionKey = (Text, Text, Int)

// `reading` finds a study's questions by how they read.
pub data QuestionIndexes { reading: store.Index<(Text, Text)> }

pub QuestionIndexes is store.Indexes<QuestionKey, Wording> {
  fn add_keys(edit self, key: QuestionKey, wording: Wording) {
    @reading.add((key.0, wordings.reading(wording)))
  }
}

pub type Reason = Text
  where not it.is_blank() and it.char_count() <= 1_000, "Give a reason, in up to 1,000 characters."

pub data Opinion { rating: Rating, reason: Reason }

// What an answer says. An abstention has no opinion.
pub data Content { opinion: Opinion? }

// Earlier releases saved just the opinion.
pub Content is store.Row {
  version = 2
  fn upgrade(take old: Opinion) -> Content { Content { opinion: old } }
}

// `wording` is the one that was on the panelist's screen. main.stet lists who can read `content`,
// so an abstention is as private as a rating.
pub data Answer { wording: Wording, content: Private<Content> }

pub Answer is store.Row { content as "opinion" }

// A question's key, and then the panelist.
pub type AnswerKey = (Text, Text, Int, Text)

// `giver` finds a panelist's answers in a study.
pub data AnswerIndexes { giver: store.Index<(Text, Text)> }

pub AnswerIndexes is store.Indexes<AnswerKey, Answer> {
  fn add_keys(edit self, key: AnswerKey, _answer: Answer) { @giver.add((key.0, key.3)) }
}

// What a round found about one statement. It says nothing of who gave what. `too_few` names the
// groups that gave too few ratings. If there are any, `groups` is left empty, since subtracting the
// others from the whole panel would give a small one away.
pub data Outcome {
  opinions: List<Opinion>,
  dropouts: Dropouts,
  groups: List<GroupOutcome> = [],
  too_few: List<Text> = [],
  abstained: Int = 0,
}

// One group's part of an outcome. Its ratings are in order, and are kept apart from their reasons.
pub data GroupOutcome { name: Text, ratings: List<Rating>, dropouts: Dropouts }

pub type State {
  pub names: store.Table<Text, UserName> = store.Table(),  // by user
  pub studies: store.Table<Text, Study, store.InMemory, StudyIndexes> = store.Table(),

  // By study and id.
  pub statements: store.Table<(Text, Text), Statement, store.InMemory, StatementIndexes> =
    store.Table(),

  // By study and user.
  pub seats: store.Table<(Text, Text), Seat, store.InMemory, SeatIndexes> = store.Table(),
  pub rounds: store.Table<(Text, Int), Round> = store.Table(),  // by study and number
  pub questions: store.Table<QuestionKey, Wording, store.InMemory, QuestionIndexes> = store.Table(),
  pub answers: store.Table<AnswerKey, Answer, store.InMemory, AnswerIndexes> = store.Table(),
  pub outcomes: store.Table<QuestionKey, Outcome> = store.Table(),
}

pub State is store.Tables

pub const database = saved_state.Database<State>.new()

// Users sign in with an email address that they've shown is theirs. Their session is in a cookie.
pub const store_options: saved_state.Options = saved_state.Options {
  members: members.Options {
    token_transport: :cookie,
    names: :confirmed_emails,
    // So that an admin who leaves can be removed by another. Any admin can then demote or disable
    // the rest.
    top_role: Role.admin.rank(),
  },
  // Closing a round copies all of its reasons in one change. Replacing panelists adds to those, so
  // no fixed limit is sure to be enough.
  max_change_bytes: system.no_limit,
}
