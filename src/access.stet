// Who may see and do what. Queries and mutations get their studies from these functions, and don't
// test the user themselves.
import calls
import server/backend { User }
import ./state { State, Study }

// The studies that the user leads, newest first, with their ids.
pub fn studies_led(db: State, user: User) -> List<(Text, Study)> {
  db.studies.all_with_key(it => it.lead, user.id).reversed().to_list()
}

// A stranger gets the same answer whether or not the study exists.
const no_such_study = "That study doesn't exist, or you aren't on its panel."

pub fn study_to_lead(db: State, user: User, id: Str) -> Study {
  if db.studies.get(id) is some(study) and study.lead_id == user.id { return study }
  fail calls.not_found(no_such_study)
}
