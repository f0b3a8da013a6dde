// Starting a study, changing its plan, and listing a person's own.
import calls { Edit }
import server/backend { Staff, Tx, User }
import ../share/consensus { Criteria }
import ./access
import ./account
import ./groups
import ./state { Briefing, Seat, Stage, State, Study, Title }

// What the lead decides before the first round.
pub data Plan { title: Title, briefing: Briefing = "", criteria: Criteria = Criteria {} }

fn Plan.of(study: Study) -> Plan {
  Plan { title: study.title, briefing: study.briefing, criteria: study.criteria }
}

// What everyone in a study may know about it, and the name of the user's own group.
pub data Overview {
  key id: Text,
  plan: Plan,
  lead: Text,
  is_lead: Bool,
  stage: Stage,
  round: Int,
  my_group: Text?,
}

fn describe(db: State, user: User, id: Str) -> Overview {
  study = access.study_to_view(db, user, id)
  Overview {
    id,
    plan: Plan.of(study),
    lead: account.name_of(db, study.lead_id),
    is_lead: access.leads(user, study),
    stage: study.stage,
    round: study.round,
    my_group: study.criteria.group_name(db.group_of(user.id, id)),
  }
}

// `unanswered` is how many statements are waiting for this user.
pub data Listed { study: Overview, unanswered: Int }

export query mine(user: User, db: State) -> List<Listed> {
  access.own_study_ids(db, user).map(id => {
    study = describe(db, user, id)
    is_waiting = study.stage is :rating and not study.is_lead
    asked: List<Text> = if is_waiting { db.asked_in(id, study.round) } else { [] }
    Listed { study, unanswered: asked.size - db.answer_count(id, asked, study.round, user.id) }
  })
}

export query overview(user: User, db: State, id: Text) -> Overview { describe(db, user, id) }

export query plan(user: User, db: State, id: Text) -> Plan {
  Plan.of(access.study_to_lead(db, user, id))
}

export mutation create(_: Staff, edit db: State, edit tx: Tx, new_plan: Plan) -> Text {
  Plan { title, briefing, criteria: typed } = new_plan
  criteria = groups.checked(typed)
  id = tx.new_id()
  db.studies.insert(id, Study { lead_id: tx.user_id, title, briefing, criteria })
  id
}

export mutation revise(user: User, edit db: State, id: Text, change: Edit<Plan>) -> Plan {
  study = access.study_to_lead(db, user, id)
  Plan { title, briefing, criteria: typed } = change.over(Plan.of(study))
  if study.stage is not :draft and typed.groups != study.criteria.groups {
    fail calls.invalid("The groups were fixed when round 1 opened, so nothing was saved.")
  }

  criteria = groups.checked(typed)
  if study.stage is not :draft and criteria != study.criteria {
    fail calls.invalid("The threshold and the fewest ratings were fixed when round 1 opened.")
  }

  if briefing != study.briefing { check_briefing_may_change(study) }
  db.studies.put(id, Study { ..study, title, briefing, criteria })
  if study.stage is :draft { empty_removed_groups(edit db, id, criteria) }
  Plan { title, briefing, criteria }
}

fn empty_removed_groups(edit db: State, id: Str, criteria: Criteria) {
  for key in db.seats.all().under(id).keys() {
    invariant every other: (Text, Text) {
      identical(db.seats.row(other), (old db).seats.row(other))
        or (other.0 == id
          and (old db).seats.row(other) is some(seat)
          and identical(db.seats.row(other), some(Seat { ..seat, group: none })))
    }

    if db.seats.get(key) is some(seat)
        and seat.group is not none
        and criteria.group_name(seat.group) is none {
      db.seats.put(key, Seat { ..seat, group: none })
    }
  }
}

fn check_briefing_may_change(study: Study) {
  when: Text = match study.stage {
    :draft | :reviewing => return
    :rating => "while round {study.round} is open"
    :finished => "once the study has finished"
  }

  fail calls.invalid("The briefing can't change {when}, so nothing was saved.")
}

export mutation delete(user: User, edit db: State, id: Text) {
  if access.study_to_lead(db, user, id).stage is not :draft {
    fail calls.invalid("This study has started, so its record has to be kept.")
  }

  for key in db.statements.all().under(id).keys() {
    invariant db.same_statements_outside(old db, id)
    invariant db.keeps_wordings_of(old db)

    db.statements.remove(key)
  }

  for key in db.seats.all().under(id).keys() {
    invariant every other: (Text, Text) {
      identical(db.seats.row(other), (old db).seats.row(other))
        or (other.0 == id and db.seats.row(other) is none)
    }

    db.seats.remove(key)
  }

  db.studies.remove(id)
}
