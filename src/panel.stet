// Who is on a study's panel. Only its lead sees that.
import calls
import fields
import unicode
import server/backend { After, Staff, Tx, User }
import server/members
import server/password_reset
import ../share/consensus { Criteria }
import ./access
import ./account_mail
import ./invitees { Invitee }
import ./panel_mail
import ./roles
import ./state { database, Seat, State, Study, UserName }

const max_panel_size = 100

// `invited` is someone who hasn't chosen a password yet, and `locked_out` someone whose account an
// admin has disabled or removed.
pub type SeatStatus = joined | invited | locked_out | left

// `standing` is the name under which their seat's status is sent. `answered` is out of the `asked`
// statements of the latest round.
pub data Panelist {
  key id: Text,
  name: Text,
  email: Text,
  standing: SeatStatus,
  group: Int?,
  may_move: Bool,
  answered: Int,
  asked: Int,
}

pub Panelist is fields.Fields

export query list(user: User, id: Text) -> List<Panelist> {
  db = database.state()  // A query that takes the State itself can't read the accounts.
  Study { criteria, stage, round, .. } = access.study_to_lead(db, user, id)
  may_regroup = not criteria.groups.is_empty() and stage is not :finished
  asked = db.asked_in(id, round)
  db.seats_of(id).map(((member_id, seat)) => Panelist {
    id: member_id,
    name: seat.name,
    email: seat.email,
    standing: status_of(seat, database.members().get(member_id)),
    group: seat.group,
    may_move: may_regroup and not db.has_answered(member_id, id),
    answered: db.answer_count(id, asked, round, member_id),
    asked: asked.size,
  })
}

fn status_of(seat: Seat, account: members.Member?) -> SeatStatus {
  if not seat.is_active { return :left }
  member = account else return :locked_out
  if member.disabled { :locked_out } else if member.invited { :invited } else { :joined }
}

// Seats a person for each line. Those who have no password yet are mailed a link to choose one, so
// inviting them again sends a new link. If the study has groups, they're all put in `group`.
export mutation invite(
  _: Staff,
  id: Text,
  lines: Text,
  group: Int? = none,
) -> After<Invitations, ()> {
  account_mail.check_can_send()
  After(Invitations { id, lines, group })
}

data Invitations { id: Text, lines: Text, group: Int? }

Invitations is backend.Change {
  fn save(self, lead: Staff, edit db: State, edit tx: Tx) {
    // Someone who left may have withdrawn their consent, so a list never seats their address.
    claim if succeeds { seats_no_leaver(old db, db) }

    study = study_to_fill(db, tx, lead, @id)
    check_group(study.criteria, @group)
    listed = invitees.parse(@lines)
    check_nobody_has_left(db, @id, listed)
    check_panel_size(listed.size)

    // The accounts are all made first, so that each role is checked as it will be saved.
    var accounts = List<(Text, Invitee)>()
    for invitee in listed {
      invariant every (_, added) in accounts { not is_shown_as_left(old db, @id, added.email) }

      accounts.push((account_for(lead, edit db, edit tx, invitee.email), invitee))
    }

    for (member_id, invitee) in accounts {
      invariant every key: (Text, Text) {
        identical(db.seats.row(key), (old db).seats.row(key))
          or (key.0 == @id and db.seats.row(key) is not none)
      }

      invariant every key: (Text, Text) {
        db.seats.row(key)?.group == (old db).seats.row(key)?.group
          or not db.has_answered(key.1, key.0)
      }

      seat = Seat { name: invitee.name, email: invitee.email, group: @group }
      check_may_sit(study, tx.members, member_id, seat.email)
      check_group_change(db, @id, member_id, seat)
      mail_if_new(db, edit tx, @id, study.round, member_id)
      give_seat(edit db, @id, member_id, seat)
    }

    check_panel_size(db.panelists_of(@id).size)
  }
}

// Invites someone who left or was removed, with the name and the group that they had.
export mutation put_back(_: Staff, id: Text, panelist_id: Text) -> After<Comeback, ()> {
  account_mail.check_can_send()
  After(Comeback { id, panelist_id })
}

data Comeback { id: Text, panelist_id: Text }

Comeback is backend.Change {
  fn save(self, lead: Staff, edit db: State, edit tx: Tx) {
    study = study_to_fill(db, tx, lead, @id)
    seat = Seat { ..find_seat(db, @id, @panelist_id), is_active: true }
    check_group(study.criteria, seat.group)

    // It's a new account if their invitation has been withdrawn.
    member_id = account_for(lead, edit db, edit tx, seat.email)
    check_may_sit(study, tx.members, member_id, seat.email)
    check_group_change(db, @id, member_id, seat)
    mail_if_new(db, edit tx, @id, study.round, member_id)
    give_seat(edit db, @id, member_id, seat)
    check_panel_size(db.panelists_of(@id).size)
  }
}

export mutation move(user: User, edit db: State, id: Text, panelist_id: Text, group: Int) {
  study = access.study_to_lead(db, user, id)
  if study.stage is :finished { fail calls.invalid("This study has finished.") }
  seat = Seat { ..find_seat(db, id, panelist_id), group }
  check_group(study.criteria, group)
  check_group_change(db, id, panelist_id, seat)
  db.seats.put((id, panelist_id), seat)
}

export mutation remove(user: User, edit db: State, id: Text, panelist_id: Text) {
  _ = access.study_to_lead(db, user, id)
  vacate(edit db, id, panelist_id)
}

export mutation leave(user: User, edit db: State, id: Text) {
  _ = access.study_to_answer(db, user, id)
  vacate(edit db, id, user.id)
}

// ## Refusals

fn study_to_fill(db: State, tx: Tx, lead: Staff, id: Str) -> Study {
  study = access.study_to_lead(db, User.of_staff(lead), id)

  // The rules go by `tx.user_id`, and the prover can't see that `lead` is always that same person.
  // This test shows it that only a study's lead changes its panel.
  if study.lead_id != tx.user_id { panic("a change's Staff and its Tx are the same person's") }
  if study.stage is :finished { fail calls.invalid("This study has finished.") }
  study
}

// The groups may have changed since the lead's screen was drawn.
fn check_group(criteria: Criteria, group: Int?) {
  if group is none and not criteria.groups.is_empty() {
    fail calls.invalid("This study has groups, so choose one for the people that you invite.")
  }

  if group is not none and criteria.group_name(group) is none {
    fail calls.invalid("That group has been removed.")
  }
}

fn check_panel_size(size: Int) {
  if size > max_panel_size {
    fail calls.invalid("A panel can have up to {max_panel_size} people.", field: "lines")
  }
}

fn check_nobody_has_left(db: State, id: Str, listed: [Invitee]) {
  claim fails == any invitee in listed { is_shown_as_left(db, id, invitee.email) }

  vacated = db.seats_of(id).filter(((_, seat)) => not seat.is_active)
  for invitee in listed {
    if vacated.any(((_, seat)) => unicode.equals_no_case(seat.email, invitee.email)) {
      fail calls.invalid(
        "{invitee.email} has left this panel. Take them off your list. To put them back, press “Invite again” on their row.",
        field: "lines",
      )
    }
  }
}

spec fn seats_no_leaver(before: State, after: State) -> Bool {
  every key: (Text, Text) {
    if after.seats.row(key) is some(seat) and seat.is_active {
      identical(some(seat), before.seats.row(key))
        or not is_shown_as_left(before, key.0, seat.email)
    }
  }
}

spec fn is_shown_as_left(db: State, id: Str, email: Str) -> Bool {
  any (_, seat) in db.seats_of(id) {
    not seat.is_active and unicode.equals_no_case(seat.email, email)
  }
}

fn check_may_sit(study: Study, accounts: members.Members, member_id: Str, email: Str) {
  if accounts.get(member_id) is some(member) and roles.is_admin(member.role) {
    fail calls.invalid(
      "{email} is an admin's address. An admin can't be on a panel, since they could find out who gave a rating.",
      field: "lines",
    )
  }

  if member_id == study.lead_id {
    fail calls.invalid("You can't be on the panel of a study that you lead.", field: "lines")
  }
}

// `seat` is the one that they would have. Their group is fixed once they've answered.
fn check_group_change(db: State, id: Str, member_id: Str, seat: Seat) {
  if db.group_of(member_id, id) != seat.group and db.has_answered(member_id, id) {
    fail calls.invalid("{seat.email} has already answered in another group, and can't be moved.")
  }
}

// ## Accounts and seats

// Returns the id of the account that has this address, which is made if there's none.
fn account_for(lead: Staff, edit db: State, edit tx: Tx, email: Str) -> Text {
  // A researcher can't renew a link that an admin has sent to another researcher.
  if tx.members.by_name(email) is some(known)
      and (not known.invited or known.disabled or known.role >= lead.role) {
    return known.id
  }

  member = password_reset.invite(edit tx, email, members.as_staff(lead), database)
  if not db.names.has(member.id) {
    name = UserName.of(member.name) else panic("an account's address is a valid name")
    db.names.put(member.id, name)
  }

  member.id
}

// This has to come before `give_seat`, after which everyone would seem to be there already.
fn mail_if_new(db: State, edit tx: Tx, id: Str, round: Int, member_id: Str) {
  if not db.is_on_panel(member_id, id) { panel_mail.send(edit tx, :seated, id, round, [member_id]) }
}

// It replaces any seat that the address has, even that of an account that has been withdrawn.
fn give_seat(edit db: State, id: Str, member_id: Str, seat: Seat) {
  for (holder, _) in db.seats_at(id, seat.email) {
    invariant every key: (Text, Text) {
      identical(db.seats.row(key), (old db).seats.row(key))
        or (key.0 == id
          and (old db).seats.row(key) is some(held)
          and identical(db.seats.row(key), some(Seat { ..held, is_active: false })))
    }

    vacate(edit db, id, holder)
  }

  db.seats.put((id, member_id), seat)
}

fn vacate(edit db: State, id: Str, panelist_id: Str) {
  seat = find_seat(db, id, panelist_id)
  db.seats.put((id, panelist_id), Seat { ..seat, is_active: false })
}

fn find_seat(db: State, id: Str, panelist_id: Str) -> Seat {
  db.seats.get((id, panelist_id)) else fail calls.not_found("They aren't on this panel.")
}
