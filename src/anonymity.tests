// Each test plays a scene twice, changing only a secret, and fails if any route then sends an
// outsider something different. That covers routes that are added later.
import calls { Edit }
import server/scenarios { Reply, TestClient }
import server/two_worlds
import ../share/consensus { Rating }
import ../share/response { Response, abstention, rated }
import ./account_helpers { invited, signed_in }
import ./answers
import ./closing
import ./helpers {
  Trial, abstain, clinicians, grouped_draft, grouped_trial, new_study, open_trial, patients, skip,
}
import ./main { play }
import ./panel
import ./people
import ./results
import ./statements
import ./studies

with scenarios

fn post_response(trial: Trial, panelist: Int, given: Response, number: Int = 1) -> Reply {
  entry = trial.entry(panelist, number)
  change = Edit.of(entry.mine, some(given))
  trial.panel[panelist].post_call(Server.answers.save(trial.id, entry.question, change))
}

fn post_answer(trial: Trial, panelist: Int, rating: Rating, number: Int = 1) -> Reply {
  post_response(trial, panelist, rated(rating, "It deserves {rating}."), number: number)
}

fn post_both(trial: Trial, bos_rating: Rating, cys_rating: Rating, number: Int = 1) -> Reply {
  _ = post_answer(trial, 1, cys_rating, number: number)
  post_answer(trial, 0, bos_rating, number: number)
}

fn read_history(trial: Trial, panelist: Int, number: Int = 1) {
  _ = trial.panel[panelist].send(Server.results.history(trial.id, number))
}

test "neither a panelist nor the lead can tell which of two people gave which rating" {
  set_time_limit(5m)
  two_worlds.run(play, worlds => {
    trial = open_trial(["Walk."])
    _ = worlds.secretly_either(
      owner: trial.panel[0],
      outsiders: [trial.panel[2], trial.lead],
      () => post_both(trial, 2, 9),
      () => post_both(trial, 9, 2),
    )

    trial.answer(2, 1, 5)
    trial.next_round()
    trial.answer(2, 1, 6)
    read_history(trial, 2)
  })
}

test "a panelist can't tell which dissenter dropped out" {
  set_time_limit(5m)
  two_worlds.run(play, worlds => {
    trial = open_trial(["Walk."], panel_size: 4)
    trial.rate(1, [2, 2, 8, 8])
    trial.next_round()
    trial.rate(1, [skip, skip, 8, 8])
    _ = worlds.secretly_either(
      owner: trial.panel[0],
      outsiders: [trial.panel[2]],
      () => post_answer(trial, 0, 7),
      () => post_answer(trial, 1, 7),
    )

    trial.close_round()
    read_history(trial, 2)
  })
}

// In one world Bo dissents from both statements, and in the other he and Cy each dissent from one.
test "neither a panelist nor the lead can tell that answers to two statements came from one person" {
  set_time_limit(5m)
  two_worlds.run(play, worlds => {
    trial = open_trial(["Walk.", "Swim."])
    _ = post_both(trial, 2, 9)
    _ = worlds.secretly_either(
      owner: trial.panel[0],
      outsiders: [trial.panel[2], trial.lead],
      () => post_both(trial, 1, 8, number: 2),
      () => post_both(trial, 8, 1, number: 2),
    )

    for number in [1, 2] { trial.answer(2, number, 5) }
    trial.next_round()
    trial.answer(2, 2, 6)
    for number in [1, 2] { read_history(trial, 2, number: number) }
  })
}

// In one world they both keep their ratings, and in the other they both change sides.
test "neither a panelist nor the lead can tell that answers in two rounds came from one person" {
  set_time_limit(5m)
  two_worlds.run(play, worlds => {
    trial = open_trial(["Walk."])
    _ = post_both(trial, 2, 9)
    trial.next_round()
    _ = worlds.secretly_either(
      owner: trial.panel[0],
      outsiders: [trial.panel[2], trial.lead],
      () => post_both(trial, 2, 9),
      () => post_both(trial, 9, 2),
    )

    trial.close_round()
    read_history(trial, 2)
  })
}

// Bo drops out of the first statement. In one world he drops out of the second too, and in the
// other Cy does. The lead can tell, since she sees who has answered.
test "a panelist can't tell that two statements' flags are due to one person" {
  set_time_limit(5m)
  two_worlds.run(play, worlds => {
    trial = open_trial(["Walk.", "Swim."], panel_size: 5)
    for number in [1, 2] { trial.rate(number, [2, 2, 8, 8, 8]) }
    trial.next_round()
    trial.rate(1, [skip, 3, 8, 8, 8])
    trial.rate(2, [skip, skip, 8, 8, 8])
    _ = worlds.secretly_either(
      owner: trial.panel[0],
      outsiders: [trial.panel[2]],
      () => post_answer(trial, 1, 3, number: 2),
      () => post_answer(trial, 0, 3, number: 2),
    )

    trial.close_round()
    for number in [1, 2] {
      expect trial.finding(number).flag?.warning == :dropouts
      read_history(trial, 2, number: number)
    }
  })
}

test "nobody else can tell what an answer says until its round has closed" {
  set_time_limit(5m)
  two_worlds.run(play, except: ["POST /_calls/closing/close"], scene: worlds => {
    trial = open_trial(["Walk."])
    _ = worlds.secretly_either(
      owner: trial.panel[0],
      outsiders: [trial.panel[1], trial.lead],
      () => post_answer(trial, 0, 2),
      () => post_answer(trial, 0, 9),
    )

    trial.answer(1, 1, 5)
    read_history(trial, 1)
  })
}

test "a panelist can't tell who joins the panel, or what the next round will ask" {
  set_time_limit(5m)
  two_worlds.run(play, worlds => {
    trial = open_trial(["Walk."])
    question = trial.entry(0, 1).question
    trial.close_round()
    _ = worlds.secretly(owner: trial.lead, outsiders: [trial.panel[0]], () => {
      trial.reword(1, "Run.")
      trial.lead.send(Server.statements.add(trial.id, "Swim."))
      trial.lead.post_call(Server.panel.invite(trial.id, "zed@example.com"))
    })

    change = Edit.of(none, some(rated(9, "Yes.")))
    _ = trial.panel[0].post_call(Server.answers.save(trial.id, question, change))
    _ = trial.panel[0].send(Server.results.history(trial.id, 2))
  })
}

// Ann is new here, Bo has an account, and an admin has invited Cy, who has no password yet.
fn post_notes(lead: TestClient, id: Str, note: Str) -> Reply {
  lines = ["ann", "bo", "cy"].map(name => "{name}\t{name}@example.com\t{note}").join("\n")
  lead.post_call(Server.panel.invite(id, lines))
}

test "neither an invitee nor an admin can tell what the lead typed beside an address" {
  set_time_limit(5m)
  two_worlds.run(play, worlds => {
    (admin, (lead, _), (bo, _)) = (signed_in("admin"), invited("rae", :researcher), invited("bo"))
    admin.send(Server.people.invite("Cy", "cy@example.com", :member))
    id = new_study(lead)
    _ = worlds.secretly_either(
      owner: lead,
      outsiders: [admin, bo],
      () => post_notes(lead, id, "likely to object"),
      () => post_notes(lead, id, "sure to agree"),
    )

    _ = bo.send(Server.studies.overview(id))
  })
}

// ## Groups

// Panelist 0 is a clinician, and panelist 8 a patient.
fn post_across_groups(trial: Trial, clinicians_rating: Rating, patients_rating: Rating) -> Reply {
  _ = post_answer(trial, 8, patients_rating)
  post_answer(trial, 0, clinicians_rating)
}

test "when a group gave too few ratings, nobody can tell which group gave which" {
  set_time_limit(15m)
  two_worlds.run(play, worlds => {
    trial = grouped_draft(["Swim."], [("Clinicians", 4), ("Carers", 3), ("Patients", 3)])
    trial.open_round()
    _ = worlds.secretly_either(
      owner: trial.panel[0],
      outsiders: [trial.lead] + trial.panel[1..8] + [trial.panel[9]],
      () => post_across_groups(trial, 8, 2),
      () => post_across_groups(trial, 2, 8),
    )

    trial.rate(1, [skip, 8, 8, 8, 8, 8, 8, 9])
    trial.close_round()
    expect trial.finding(1).too_few == ["Patients"]
    for panelist in [1, 2, 3, 4, 5, 6, 7, 9] { read_history(trial, panelist) }
  })
}

test "nobody can tell which of two people in a group gave which rating" {
  set_time_limit(5m)
  two_worlds.run(play, worlds => {
    trial = grouped_trial(["Walk."], 3, 3)
    _ = worlds.secretly_either(
      owner: trial.panel[0],
      outsiders: [trial.panel[2], trial.lead],
      () => post_both(trial, 2, 9),
      () => post_both(trial, 9, 2),
    )

    trial.rate(1, [skip, skip, 5, 8, 8, 8])
    trial.next_round()
    trial.answer(2, 1, 6)
    expect trial.finding(1).groups.size == 2
    read_history(trial, 2)
  })
}

// In one world the two dropouts both disagreed, and in the other one was unsure. Round 1 doesn't
// tell, since it only has the whole panel's spread, where a clinician makes up the difference.
test "a group's flag doesn't tell how its dropouts had rated" {
  set_time_limit(5m)
  two_worlds.run(play, worlds => {
    trial = grouped_trial(["Walk."], 4, 5)
    _ = worlds.secretly_either(
      owner: trial.panel[0],
      outsiders: [trial.panel[2], trial.lead],
      () => post_across_groups(trial, 5, 1),
      () => post_across_groups(trial, 1, 5),
    )

    trial.answer(7, 1, 1)
    trial.next_round()
    trial.rate(1, List.filled(7, 8))
    trial.close_round()
    expect trial.finding(1).flag?.warning == :dropouts
    read_history(trial, 2)
  })
}

test "a panelist can't tell anyone else's group" {
  set_time_limit(5m)
  two_worlds.run(play, worlds => {
    trial = grouped_trial(["Walk."], 4, 3)
    moved = trial.seat_id("p0")
    _ = worlds.secretly_either(
      owner: trial.lead,
      outsiders: [trial.panel[1], trial.panel[4]],
      () => trial.lead.post_call(Server.panel.move(trial.id, moved, clinicians)),
      () => trial.lead.post_call(Server.panel.move(trial.id, moved, patients)),
    )

    trial.rate(1, [skip, 8, 8, 8, 2, 2, 2])
    trial.next_round()
    trial.answer(1, 1, 6)
    read_history(trial, 1)
  })
}

// ## Abstaining

// One of the two abstains, and the other rates it 8.
fn post_abstention(trial: Trial, abstainer: Int, rater: Int) -> Reply {
  _ = post_answer(trial, rater, 8)
  post_response(trial, abstainer, abstention)
}

test "neither a panelist nor the lead can tell which of two people abstained" {
  set_time_limit(5m)
  two_worlds.run(play, worlds => {
    trial = open_trial(["Walk."])
    _ = worlds.secretly_either(
      owner: trial.panel[0],
      outsiders: [trial.panel[2], trial.lead],
      () => post_abstention(trial, 0, 1),
      () => post_abstention(trial, 1, 0),
    )

    trial.answer(2, 1, 5)
    trial.next_round()
    trial.answer(2, 1, 6)
    expect trial.finding(1).abstained == 1
    read_history(trial, 2)
  })
}

test "nobody else can tell an abstention from a rating until its round has closed" {
  set_time_limit(5m)
  two_worlds.run(play, except: ["POST /_calls/closing/close"], scene: worlds => {
    trial = open_trial(["Walk.", "Swim."])
    trial.rate(2, [abstain, abstain])
    _ = worlds.secretly_either(
      owner: trial.panel[0],
      outsiders: [trial.panel[1], trial.lead],
      () => post_response(trial, 0, abstention),
      () => post_answer(trial, 0, 9),
    )

    trial.answer(1, 1, 5)
    expect trial.lead.send(Server.closing.remind(trial.id, 1)) == 1
    read_history(trial, 1)
  })
}

// The patients are short of ratings in both worlds, and the clinicians in neither.
test "when a group gave too few ratings, nobody can tell which group an abstention came from" {
  set_time_limit(5m)
  two_worlds.run(play, worlds => {
    trial = grouped_trial(["Walk."], 4, 3)
    _ = worlds.secretly_either(
      owner: trial.panel[0],
      outsiders: [trial.panel[1], trial.lead],
      () => post_abstention(trial, 0, 4),
      () => post_abstention(trial, 4, 0),
    )

    trial.rate(1, [skip, 8, 8, 8, skip, 2])
    trial.close_round()
    expect trial.finding(1).too_few == ["Patients"]
    read_history(trial, 1)
  })
}
