// Starting a study, and listing a person's own.
import server/backend { Staff, Tx, User }
import ./access
import ./state { Briefing, State, Study, Title }

// What the lead decides before the first round.
pub data Plan { title: Title, briefing: Briefing = "" }

pub data Listed { key id: Text, title: Text }

export query led(user: User, db: State) -> List<Listed> {
  access.studies_led(db, user).map(((id, study)) => Listed { id, title: study.title })
}

export mutation create(lead: Staff, edit db: State, edit tx: Tx, plan: Plan) -> Text {
  id = tx.new_id()
  db.studies.insert(id, Study { lead_id: lead.id, title: plan.title, briefing: plan.briefing })
  id
}
