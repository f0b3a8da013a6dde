import server/access_test { Customer }
import server/scenarios { TestClient, anonymous }
import server/two_worlds
import ../share/consensus { Criteria }
import ./account { joined, signed_in }
import ./helpers { Trial }
import ./main { play }
import ./panel { seat_id, seated }
import ./people { invited }
import ./studies { Plan }
import ./statements

// This fails if a user can see or change what's another's, or use what's only for staff. It finds
// each export by itself.
test "each route keeps users apart" with scenarios {
  set_time_limit(5m)
  access_test.run(play, set_up_users, [
    :shared("/_calls/account/join"),
    :shared("/_calls/reset/*"),
  ])
}

// The test above lets a `:shared` route send anything. This one plays a scene twice, changing only
// a secret, and fails if any route then sends an outsider something different. Copy it for each
// thing that your app hides, such as a private title or a bid.
test "only an admin can tell what a member's email address is" with scenarios {
  set_time_limit(5m)
  two_worlds.run(play, worlds => {
    (admin, (bo, _)) = (signed_in("admin"), invited("bo"))
    _ = worlds.secretly_either(
      owner: admin,
      outsiders: [bo, anonymous()],
      () => admin.post_call(Server.people.invite("Ann", "ann@example.com", :member)),
      () => admin.post_call(Server.people.invite("Ann", "amy@example.com", :member)),
    )
  })
}

// This is called for each of two customers, on one server. A customer is a researcher and her
// study.
fn set_up_users(name: Str) -> Customer {
  (signed_out, admin) = (joined("old-{name}"), signed_in("admin"))
  expect signed_out.post("/_calls/sign_out", "").status() == 204
  (lead, _) = invited(name, :researcher)
  _ = start_study(lead, "draft of {name}")
  id = start_study(lead, name)
  (panelist, leaver) = (seated(lead, id, "expert-{name}"), seated(lead, id, "left-{name}"))
  trial = Trial { id, lead, panel: [panelist, leaver] }
  trial.open_round()
  trial.answer(0, 1, 8, "It suits {name}.")
  trial.next_round()
  trial.answer(0, 1, 9, "It still suits {name}.")
  Customer {
    people: [copy lead, copy panelist],
    staff: [admin],
    staff_only: ["/_calls/people/*"],
    refused: [(signed_out, "/_calls/account/my_name"), (panelist, only_for_leads)],
    leavers: [(leaver, lead.new_call(Server.panel.remove(id, seat_id(lead, id, "left-{name}"))))],
  }
}

fn start_study(lead: TestClient, name: Str) -> Text {
  plan = Plan { title: "Study of {name}", criteria: Criteria { quorum: 2 } }
  id = lead.send(Server.studies.create(plan))
  lead.send(Server.statements.add(id, "Walk with {name}.\nSwim with {name}."))
  id
}

// What a panelist may use comes after `except`, so that a route that's added later is refused too.
const only_for_leads = """
  /_calls/* except /_calls/account/* /_calls/reset/* /_calls/session /_calls/sign_out
  /_calls/studies/mine /_calls/studies/overview /_calls/panel/leave /_calls/answers/* /_calls/results/*
  """
