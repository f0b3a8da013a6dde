// Plays generated comings and goings against the real server, and compares the panel with a plain
// model that knows people only by their address.
import server/scenarios
import ./closing
import ./helpers { Trial, draft_trial }
import ./main { play }
import ./panel { Standing }
import ./people
import ./roles { Role }
import ./rounds

type Who = yan | zoe

// The lead invites people and removes them. An admin withdraws an invitation, or sends her own.
type Move = invite | invite_in_capitals | remove | withdraw | enroll(Role)

data Step { who: Who, move: Move }

data Model { accounts: Map<Text, Role> = Map(), panel: Map<Text, Standing> = Map() }

fn Model.follow(edit self, trial: Trial, address: Str, move: Move) {
  lead = trial.lead
  match move {
    :invite | :invite_in_capitals => {
      inviting = Server.panel.invite(
        trial.id,
        if move is :invite { Text(address) } else { address.upper_ascii() },
      )
      if @accounts.get_or_insert(address, :member) is :admin {
        expect lead.send(inviting) fails e and e.message.contains("is an admin's address")
        return
      }

      lead.send(inviting)
      @panel[address] = :invited
    }
    :remove => {
      row = lead.send(Server.panel.list(trial.id))
          .first_where(it => it.email.lower_ascii() == address)
        else return
      lead.send(Server.panel.remove(trial.id, row.id))
      @panel[address] = :left
    }
    :withdraw => {
      person = lead.send(Server.people.list()).first_where(it => it.email.lower_ascii() == address)
        else return
      lead.send(Server.people.withdraw(person.id))
      _ = @accounts.swap_remove(address)
      if @panel.get(address) == :invited { @panel[address] = :locked_out }
    }
    :enroll(role) => {
      enrolling = Server.people.invite("Someone", address, role)
      if role is :admin and @panel.get(address) == :invited {
        expect lead.send(enrolling) fails e and e.message.contains("is on a panel")
        return
      }

      lead.send(enrolling)
      @accounts[address] = role
    }
  }
}

fn Model.check(self, trial: Trial) {
  rows = trial.lead.send(Server.panel.list(trial.id))
  expect rows.size == @panel.size
  expect Map.of(rows, row => (row.email.lower_ascii(), row.standing)) == @panel

  size = @panel.count((_, standing) => standing is not :left)
  expect trial.lead.send(Server.rounds.next(trial.id)).panel_size == size
  if trial.lead.send(Server.closing.progress(trial.id)) is some(progress) {
    expect progress.not_started == size
  }
}

test "each address is listed once and counted once, and none is a seated admin's" (
  is_open: Bool,
  steps: [Step; 16],
) with scenarios {
  play(() => {
    trial = draft_trial(["Walk."], panel_size: 0)
    var model = Model {}
    for name in ["xi", "yan", "zoe"] { model.follow(trial, "{name}@example.com", :invite) }
    if is_open { trial.open_round() }
    for step in steps {
      model.follow(trial, "{step.who.name}@example.com", step.move)
      model.check(trial)
    }
  })
}
