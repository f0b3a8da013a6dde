// The lead's list of statements.
import calls { Edit, Seen }
import server/backend { Tx, User }
import ./access
import ./results { Finding }
import ./rounds { check_between_rounds }
import ./state { State, Statement }
import ./wordings

pub type Wording = state.Wording

const max_statements = 200

pub data Item { key id: Text, wording: Wording }

// A statement, with the last round's finding and what the lead may do about it now.
pub data Listed {
  item: Item,
  number: Int,
  latest: Finding?,
  is_asked_again: Bool,
  may_edit: Bool,
  may_remove: Bool,
  may_ask_again: Bool,
}

export query list(user: User, db: State, id: Text) -> List<Listed> {
  study = access.study_to_lead(db, user, id)
  is_between_rounds = study.stage is :draft | :reviewing
  db.statements_of(id).map(row => Listed {
    item: Item { id: row.id, wording: row.statement.wording },
    number: row.number,
    latest: results.findings(db, id, study, row.id).last(),
    is_asked_again: is_between_rounds and row.statement.again_in == study.round + 1,
    may_edit: is_between_rounds and not db.is_settled(id, study, row.id),
    may_remove: is_between_rounds and not db.has_been_asked(id, row.id),
    may_ask_again: is_between_rounds and db.is_flagged(id, study, row.id),
  })
}

// Adds a statement for each line that isn't blank.
export mutation add(user: User, edit db: State, edit tx: Tx, id: Text, lines: Text) {
  check_between_rounds(access.study_to_lead(db, user, id))
  typed = lines.lines().filter(line => not wordings.is_blank(line))
  if typed.is_empty() {
    fail calls.invalid("Enter at least one statement.", field: "lines")
  }

  if db.statements.count_under(id) + typed.size > max_statements {
    fail calls.invalid("A study can have up to {max_statements} statements.", field: "lines")
  }

  var place = db.last_place(id)
  for line in typed {
    invariant place >= (old db).last_place(id)
    invariant every key: (Text, Text) {
      identical(db.statements.row(key), (old db).statements.row(key))
        or (key.0 == id
          and (old db).statements.row(key) is none
          and db.statements.row(key) is some(added)
          and added.place > (old db).last_place(id))
    }

    wording = tidy(line)
    statement_id = tx.new_id()
    check_is_free(db, id, statement_id, wording)
    place += 1
    db.statements.insert((id, statement_id), Statement { wording, place })
  }
}

export mutation reword(
  user: User,
  edit db: State,
  id: Text,
  statement_id: Text,
  change: Edit<Wording>,
) -> Wording {
  study = access.study_to_lead(db, user, id)
  check_between_rounds(study)
  saved = find(db, id, statement_id)
  if db.is_settled(id, study, statement_id) {
    fail calls.invalid("The panel has settled that statement, so its wording stays.")
  }

  // A text that reads like one that has been asked is that wording again, so its ratings apply.
  typed = tidy(change.over(saved.wording))
  wording = db.asked_alike(id, statement_id, typed).last() else typed
  if wordings.reading(wording) != wordings.reading(saved.wording) {
    check_is_free(db, id, statement_id, wording)
  }

  db.statements.put((id, statement_id), Statement { ..saved, wording })
  wording
}

export mutation remove(user: User, edit db: State, id: Text, seen: Seen<Item>) {
  check_between_rounds(access.study_to_lead(db, user, id))
  statement_id = seen.value.id
  seen.check_unchanged(Item { id: statement_id, wording: find(db, id, statement_id).wording })
  if db.has_been_asked(id, statement_id) {
    fail calls.invalid("The panel has been asked that statement, so it stays in the record.")
  }

  db.statements.remove((id, statement_id))
}

// Puts a flagged statement in the next round, to give its dropouts a chance to answer, or takes it
// out.
export mutation ask_again(
  user: User,
  edit db: State,
  id: Text,
  statement_id: Text,
  is_wanted: Bool,
) {
  study = access.study_to_lead(db, user, id)
  check_between_rounds(study)
  saved = find(db, id, statement_id)
  if not db.is_flagged(id, study, statement_id) {
    fail calls.invalid("Only an agreement that's flagged can be asked again.")
  }

  again_in = if is_wanted { some(study.round + 1) } else { none }
  db.statements.put((id, statement_id), Statement { ..saved, again_in })
}

// Puts a statement just before another, or else last.
export mutation move(user: User, edit db: State, id: Text, statement_id: Text, before: Text?) {
  if access.study_to_lead(db, user, id).stage is not :draft {
    fail calls.invalid("The statements keep their numbers once round 1 has opened.")
  }

  _ = find(db, id, statement_id)
  var order = db.statements_of(id).map(row => row.id).filter(other => other != statement_id)
  order.insert(order.find_where(other => other == before) else order.size, statement_id)
  for place, other in order {
    invariant db.same_statements_outside(old db, id)
    invariant db.keeps_wordings_of(old db)

    _ = db.statements.update((id, other), statement => { statement.place = place })
  }
}

fn find(db: State, id: Str, statement_id: Str) -> Statement {
  db.statements.get((id, statement_id))
    else fail calls.not_found("That statement has been removed.")
}

fn tidy(typed: Str) -> Wording {
  if Wording.of(wordings.tidy(typed)) is some(wording) and not wordings.is_blank(wording) {
    return wording
  }

  fail calls.invalid("Keep each statement to between 1 and 600 characters.")
}

// Refuses a text that's another statement's, now or in an earlier round.
fn check_is_free(db: State, id: Str, statement_id: Str, wording: Str) {
  if db.count_alike(id, wording) > 0 {
    fail calls.invalid("“{wording}” would be in the list twice.")
  }

  if db.asked_as(id, wording).any(other => other != statement_id) {
    fail calls.invalid(
      "“{wording}” was asked as another statement, and only that one can go back to it."
    )
  }
}
