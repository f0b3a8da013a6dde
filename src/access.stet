// Who may see and do what. Queries and mutations get their studies from these functions, and don't
// test the user themselves.
import calls
import server/backend { User }
import server/private_rows
import ../share/response { Response, abstention, rated }
import ./state { QuestionKey, State, Study }

// A stranger gets the same answer whether or not the study exists.
const no_such_study = "That study doesn't exist, or you aren't on its panel."

// Returns the study to its lead and its panelists.
pub fn study_to_view(db: State, user: User, id: Str) -> Study {
  claim succeeds == (is_lead(db, user, id) or is_panelist(db, user, id))

  study = db.studies.get(id) else fail calls.not_found(no_such_study)
  if study.lead_id != user.id and not db.is_on_panel(user.id, id) {
    fail calls.not_found(no_such_study)
  }

  study
}

pub fn study_to_lead(db: State, user: User, id: Str) -> Study {
  claim succeeds == is_lead(db, user, id)

  study = study_to_view(db, user, id)
  if not leads(user, study) { fail calls.forbidden("Only the study's lead can do that.") }
  study
}

pub fn study_to_answer(db: State, user: User, id: Str) -> Study {
  claim succeeds == is_panelist(db, user, id)

  study = study_to_view(db, user, id)
  if not db.is_on_panel(user.id, id) { fail calls.forbidden("Only a panelist can do that.") }
  study
}

spec fn is_lead(db: State, user: User, id: Str) -> Bool { db.studies.row(id)?.lead_id == user.id }

spec fn is_panelist(db: State, user: User, id: Str) -> Bool {
  db.studies.row(id) is not none and db.seats.row((id, user.id))?.is_active == true
}

pub fn leads(user: User, study: Study) -> Bool { study.lead_id == user.id }

// The ids of the studies that the user leads or is a panelist in, newest first.
pub fn own_study_ids(db: State, user: User) -> List<Text> {
  led = db.studies.all_with_key(it => it.lead, user.id).keys()
  joined = db.seats.all_with_key(it => it.holder, user.id).keys().map(key => key.0)
  (led + joined).sorted().reversed()
}

// What the user answered to a question. Nothing else shows an answer whose giver is known.
pub fn own_response(db: State, user: User, question: QuestionKey) -> Response? {
  claim if result is not none {
    db.answers.row((question.0, question.1, question.2, user.id))?.content.owner == user.id
  }

  answer = try db.answers.get((question.0, question.1, question.2, user.id))
  content = try answer.content.read(private_rows.read_as(user.id))
  if content.opinion is some(opinion) { rated(opinion.rating, opinion.reason) } else { abstention }
}
