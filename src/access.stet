// Who may see and do what. Queries and mutations get their studies from these functions, and don't
// test the user themselves.
import server/backend { User }
import ./state { State, Study }

// The studies that the user leads, newest first, with their ids.
pub fn studies_led(db: State, user: User) -> List<(Text, Study)> {
  db.studies.all_with_key(it => it.lead, user.id).reversed().to_list()
}
