import calls { CallErrorKind, Seen }
import server/access_test { Customer }
import server/scenarios { TestClient, anonymous }
import server/two_worlds
import ../share/consensus { Criteria }
import ./account_helpers { invited, joined, signed_in }
import ./closing
import ./helpers { Trial, clinicians, draft_trial, named, patients, seated }
import ./main { play }
import ./panel
import ./people
import ./results
import ./rounds
import ./statements
import ./studies { Plan }

// This fails if a user can see or change what's another's, or use what's only for staff. It finds
// each export by itself.
test "each route keeps users apart" with scenarios {
  set_time_limit(5m)
  access_test.run(play, set_up_users, [
    :shared("/_calls/account/join"),
    :shared("/_calls/reset/*"),
  ])
}

// The test above lets a `:shared` route send anything. This one plays a scene twice, changing only
// a secret, and fails if any route then sends an outsider something different. anonymity.tests
// does the same for what a panel hides.
test "only an admin can tell what a member's email address is" with scenarios {
  set_time_limit(5m)
  two_worlds.run(play, worlds => {
    (admin, (bo, _)) = (signed_in("admin"), invited("bo"))
    _ = worlds.secretly_either(
      owner: admin,
      outsiders: [bo, anonymous()],
      () => admin.post_call(Server.people.invite("Ann", "ann@example.com", :member)),
      () => admin.post_call(Server.people.invite("Ann", "amy@example.com", :member)),
    )
  })
}

// This is called for each of two customers, on one server. A customer is a researcher and her
// study.
fn set_up_users(name: Str) -> Customer {
  (signed_out, admin) = (joined("old-{name}"), signed_in("admin"))
  expect signed_out.post("/_calls/sign_out", "").status() == 204
  (lead, _) = invited(name, :researcher)
  _ = start_study(lead, "draft of {name}")
  id = start_study(lead, name)
  panel = ["expert", "supporter", "dissenter"].map(kind => seated(lead, id, "{kind}-{name}"))
  panelist = copy panel[0]

  // This study ends up in its third round, and a second one finishes.
  ongoing = Trial { id, lead, panel }
  reach_flagged_agreement(ongoing)
  ongoing.open_round()
  ongoing.answer(0, 1, 9, "It suits {name}.")
  _ = panelist.send(Server.results.history(id, 1))

  ended = Trial { id: start_study(lead, "ended {name}"), lead, panel }
  for seat in lead.send(Server.panel.list(id)) {
    lead.send(Server.panel.invite(ended.id, seat.email))
  }

  reach_flagged_agreement(ended)
  ended.finish()

  grouped = Trial { id: start_study(lead, "grouped {name}"), lead, panel }
  grouped.set_criteria(named(["Clinicians of {name}", "Patients of {name}"]))
  lead.send(Server.panel.invite(grouped.id, "mover <expert-{name}@example.com>", clinicians))
  grouped.move("expert-{name}", patients)

  leaver = seated(lead, id, "left-{name}")
  ongoing.remove("dissenter-{name}")
  ongoing.put_back("dissenter-{name}")

  Customer {
    people: [copy lead] + panel,
    staff: [admin],
    staff_only: ["/_calls/people/*"],
    refused: [(signed_out, "/_calls/account/my_name"), (panelist, only_for_leads)],
    leavers: [(leaver, lead.new_call(Server.panel.remove(id, ongoing.seat_id("left-{name}"))))],
  }
}

fn start_study(lead: TestClient, name: Str) -> Text {
  plan = Plan { title: "Study of {name}", criteria: Criteria { quorum: 2 } }
  id = lead.send(Server.studies.create(plan))
  lead.send(Server.statements.add(id, "Walk with {name}.\nSwim with {name}."))
  id
}

fn reach_flagged_agreement(trial: Trial) {
  trial.open_round()
  trial.rate(1, [8, 8, 1])
  trial.next_round()
  trial.rate(1, [8, 8])
  trial.close_round()
  trial.ask_again(1)
}

// What a panelist may use comes after `except`, so that a route that's added later is refused too.
const only_for_leads = """
  /_calls/* except /_calls/account/* /_calls/reset/* /_calls/session /_calls/sign_out
  /_calls/studies/mine /_calls/studies/overview /_calls/panel/leave /_calls/answers/* /_calls/results/*
  """

// The first test can't try these calls as everyone, since each only works once.
test "only its lead can open or close a study's round, whatever anyone else's role is"
    with scenarios {
  play(() => {
    trial = draft_trial(["Walk."], panel_size: 4)
    trial.leave([3])
    (caller, kind) = match each("panelist", "leaver", "researcher", "admin") {
      "leaver" => (copy trial.panel[3], CallErrorKind.not_found)
      "panelist" => (copy trial.panel[0], CallErrorKind.forbidden)
      "researcher" => (invited("zed", :researcher).0, CallErrorKind.not_found)
      else => (invited("zed", :admin).0, CallErrorKind.not_found)
    }

    agenda = trial.lead.send(Server.rounds.next(trial.id)).agenda
    expect caller.send(Server.rounds.open(trial.id, Seen.of(agenda))) fails e and e.kind == kind
    trial.open_round()
    expect caller.send(Server.closing.progress(trial.id)) fails e and e.kind == kind
    expect caller.send(Server.closing.remind(trial.id, 1)) fails e and e.kind == kind
    expect caller.send(Server.closing.close(trial.id, 1)) fails e and e.kind == kind
    trial.close_round()
    expect caller.send(Server.rounds.finish(trial.id, 1)) fails e and e.kind == kind
    asking_again = Server.statements.ask_again(trial.id, trial.statement(1).id, true)
    expect caller.send(asking_again) fails e and e.kind == kind
    expect caller.send(Server.panel.list(trial.id)) fails e and e.kind == kind
    expect (caller.send(Server.results.history(trial.id, 1)) fails _) == (kind is :not_found)
  })
}
