// Plays generated comings and goings against the real server, and compares the panel with a plain
// model that knows people only by their address.
import server/scenarios
import ./closing
import ./helpers { Trial, draft_trial, has_left }
import ./main { play }
import ./panel { SeatStatus }
import ./people
import ./roles { Role }
import ./rounds

type Who = yan | zoe

// The lead invites people, removes them and puts them back. An admin withdraws an invitation, or
// sends her own.
type Move =
  | invite
  | invite_in_capitals
  | invite_everyone
  | remove
  | put_back
  | withdraw
  | enroll(Role)

data Step { who: Who, move: Move }

data Model { accounts: Map<Text, Role> = Map(), panel: Map<Text, SeatStatus> = Map() }

const everyone: List<Text> = ["xi@example.com", "yan@example.com", "zoe@example.com"]

fn Model.paste(edit self, trial: Trial, lines: [Text]) {
  inviting = Server.panel.invite(trial.id, lines.join("\n"))
  if lines.first_where(line => @panel.get(line.lower_ascii()) == :left) is some(line) {
    expect trial.lead.send(inviting) fails e and e.message == has_left(line)
  } else if lines.any(line => @accounts.get(line.lower_ascii()) == :admin) {
    expect trial.lead.send(inviting) fails e and e.message.contains("is an admin's address")
  } else {
    trial.lead.send(inviting)
    for line in lines { @seat(line.lower_ascii()) }
  }
}

fn Model.seat(edit self, address: Str) {
  if not @accounts.has(address) { @accounts[address] = :member }
  @panel[address] = :invited
}

fn Model.follow(edit self, trial: Trial, name: Str, move: Move) {
  (lead, address) = (trial.lead, "{name}@example.com")
  match move {
    :invite => @paste(trial, [address])
    :invite_in_capitals => @paste(trial, [address.upper_ascii()])
    :invite_everyone => @paste(trial, everyone)
    :remove => {
      trial.remove(name)
      @panel[address] = :left
    }
    :put_back => {
      if @accounts.get(address) == :admin {
        expect trial.put_back(name) fails e and e.message.contains("is an admin's address")
        return
      }

      trial.put_back(name)
      @seat(address)
    }
    :withdraw => {
      person = lead.send(Server.people.list()).first_where(it => it.email.lower_ascii() == address)
        else return
      lead.send(Server.people.withdraw(person.id))
      _ = @accounts.swap_remove(address)
      if @panel.get(address) == :invited { @panel[address] = :locked_out }
    }
    :enroll(role) => {
      enrolling = Server.people.invite("Someone", address, role)
      if role is :admin and @panel.get(address) == :invited {
        expect lead.send(enrolling) fails e and e.message.contains("is on a panel")
        return
      }

      lead.send(enrolling)
      @accounts[address] = role
    }
  }
}

fn Model.check(self, trial: Trial) {
  rows = trial.lead.send(Server.panel.list(trial.id))
  expect rows.size == @panel.size
  expect Map.of(rows, row => (row.email.lower_ascii(), row.standing)) == @panel

  size = @panel.count((_, status) => status is not :left)
  expect trial.lead.send(Server.rounds.next(trial.id)).panel_size == size
  if trial.lead.send(Server.closing.progress(trial.id)) is some(progress) {
    expect progress.not_started == size
  }
}

test "each address is listed and counted once, no admin is seated, and no list seats a leaver" (
  is_open: Bool,
  steps: [Step; 16],
) with scenarios {
  play(() => {
    trial = draft_trial(["Walk."], panel_size: 0)
    var model = Model {}
    model.paste(trial, everyone)
    if is_open { trial.open_round() }
    for step in steps {
      model.follow(trial, step.who.name, step.move)
      model.check(trial)
    }
  })
}
