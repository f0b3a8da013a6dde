// What the server saves, and the rules that it follows. Rows are held in memory, and each change is
// synced to a log on disk before the reply is sent.
import server/members
import server/saved_state
import server/store
import ../share/consensus { Criteria }
import ./roles { Role }

// A form shows the message that follows each `where`.
pub type UserName = Text
  where not it.is_blank() and it.char_count() <= 100, "Enter a name of up to 100 characters."

pub type Title = Text
  where not it.is_blank() and it.char_count() <= 150, "Enter a title of up to 150 characters."

pub type Briefing = Text where it.char_count() <= 3_000, "Keep this to 3,000 characters."

pub type Wording = Text
  where not it.is_blank() and it.char_count() <= 600, "Enter a statement of up to 600 characters."

pub data Study { lead_id: Text, title: Title, briefing: Briefing, criteria: Criteria }

pub data StudyIndexes { lead: store.Index<Text> }

pub StudyIndexes is store.Indexes<Text, Study> {
  fn add_keys(edit self, _id: Text, study: Study) { @lead.add(study.lead_id) }
}

// `wording` is what the next round will ask. Statements are listed in order of `place`.
pub data Statement { wording: Wording, place: Int }

// A place on a panel. It stays when its holder leaves, since their ratings still count.
pub data Seat { name: UserName, email: Text, is_active: Bool = true }

pub data SeatIndexes { holder: store.Index<Text> }

pub SeatIndexes is store.Indexes<(Text, Text), Seat> {
  fn add_keys(edit self, key: (Text, Text), seat: Seat) {
    if seat.is_active { @holder.add(key.1) }
  }
}

pub type State {
  pub names: store.Table<Text, UserName> = store.Table(),  // by user
  pub studies: store.Table<Text, Study, store.InMemory, StudyIndexes> = store.Table(),
  pub statements: store.Table<(Text, Text), Statement> = store.Table(),  // by study and id

  // By study and user.
  pub seats: store.Table<(Text, Text), Seat, store.InMemory, SeatIndexes> = store.Table(),
}

pub State is store.Tables

pub const database = saved_state.Database<State>.new()

// Users sign in with an email address that they've shown is theirs. Their session is in a cookie.
pub const store_options: saved_state.Options = saved_state.Options {
  members: members.Options {
    token_transport: :cookie,
    names: :confirmed_emails,
    // So that an admin who leaves can be removed by another. Any admin can then demote or disable
    // the rest, so say that in your README.
    top_role: Role.admin.rank(),
  },
}

pub State is saved_state.Stored {
  keeps_members = true
  keeps_jobs = true
  staff_role = Role.researcher.rank()  // The lowest rank for an export that takes `Staff`.

  // This runs after every change, whichever mutation, job or sign-up made it. If a rule is broken,
  // nothing is saved.
  fn rules(before: State, after: State, edit tx: saved_state.Tx) {
    State { names, studies, statements, seats } = after

    only_own_name = names.all_changes(before.names, (member_id, _, _) => member_id == tx.user_id)
    tx.guard_rule(
      "only a researcher or an admin can set someone else's name",
      only_own_name or tx.role >= Role.researcher.rank(),
    )

    only_own_studies = studies.all_old_rows(before.studies, study => study.lead_id == tx.user_id)
      and studies.all_new_values(before.studies, study => study.lead_id, id => id == tx.user_id)
      and statements.all_changes(before.statements, (key, _, _) => before.leads(tx.user_id, key.0))
    tx.guard_rule("only its lead changes a study", only_own_studies)

    only_lead_seats = seats.all_changes(before.seats, (key, _, seat) => {
      before.leads(tx.user_id, key.0) or (key.1 == tx.user_id and seat?.is_active == false)
    })

    tx.guard_rule("only its lead changes a panel, though anyone may leave it", only_lead_seats)

    lead_is_apart = seats.all_changes(before.seats, (key, _, _) => not after.leads(key.1, key.0))
    tx.guard_rule("a lead isn't on her own panel", lead_is_apart)
  }
}

fn State.leads(self, user_id: Str, study_id: Str) -> Bool {
  @studies.get(study_id) is some(study) and study.lead_id == user_id
}

// A study's statements, in the order that they're numbered, each with its id.
pub fn State.statements_of(self, study_id: Str) -> List<(Text, Statement)> {
  rows = @statements.all().under(study_id).map(row => (copy row.key().1, row.value()))
  rows.sorted_by(((_, statement)) => statement.place)
}

pub fn State.is_on_panel(self, user_id: Str, study_id: Str) -> Bool {
  @seats.get((study_id, user_id)) is some(seat) and seat.is_active
}

// The ids of the people who are on a study's panel now.
pub fn State.panelists_of(self, study_id: Str) -> List<Text> {
  @seats.all()
    .under(study_id)
    .to_list()
    .filter(((_, seat)) => seat.is_active)
    .map(((key, _)) => key.1)
}
