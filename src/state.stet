// What the server saves, and the rules that it follows. Rows are held in memory, and each change is
// synced to a log on disk before the reply is sent.
import server/members
import server/saved_state
import server/store
import ../share/consensus { Criteria }
import ./roles { Role }

// A form shows the message that follows each `where`.
pub type UserName = Text
  where not it.is_blank() and it.char_count() <= 100, "Enter a name of up to 100 characters."

pub type Title = Text
  where not it.is_blank() and it.char_count() <= 150, "Enter a title of up to 150 characters."

pub type Briefing = Text where it.char_count() <= 3_000, "Keep this to 3,000 characters."

pub data Study { lead_id: Text, title: Title, briefing: Briefing, criteria: Criteria }

pub data StudyIndexes { lead: store.Index<Text> }

pub StudyIndexes is store.Indexes<Text, Study> {
  fn add_keys(edit self, _id: Text, study: Study) { @lead.add(study.lead_id) }
}

pub type State {
  pub names: store.Table<Text, UserName> = store.Table(),  // by user
  pub studies: store.Table<Text, Study, store.InMemory, StudyIndexes> = store.Table(),
}

pub State is store.Tables

pub const database = saved_state.Database<State>.new()

// Users sign in with an email address that they've shown is theirs. Their session is in a cookie.
pub const store_options: saved_state.Options = saved_state.Options {
  members: members.Options {
    token_transport: :cookie,
    names: :confirmed_emails,
    // So that an admin who leaves can be removed by another. Any admin can then demote or disable
    // the rest, so say that in your README.
    top_role: Role.admin.rank(),
  },
}

pub State is saved_state.Stored {
  keeps_members = true
  keeps_jobs = true
  staff_role = Role.researcher.rank()  // The lowest rank for an export that takes `Staff`.

  // This runs after every change, whichever mutation, job or sign-up made it. If a rule is broken,
  // nothing is saved.
  fn rules(before: State, after: State, edit tx: saved_state.Tx) {
    State { names, studies } = after

    only_own_name = names.all_changes(before.names, (member_id, _, _) => member_id == tx.user_id)
    tx.guard_rule(
      "only a researcher or an admin can set someone else's name",
      only_own_name or tx.role >= Role.researcher.rank(),
    )

    only_own_studies = studies.all_old_rows(before.studies, study => study.lead_id == tx.user_id)
      and studies.all_new_values(before.studies, study => study.lead_id, id => id == tx.user_id)
    tx.guard_rule("only its lead changes a study", only_own_studies)
  }
}
