import server/access_test { Customer }
import server/request_search
import server/scenarios { anonymous }
import server/two_worlds
import ../share/terms { Agenda }
import ./account { joined, signed_in }
import ./agendas
import ./cast { cast, ending, fays_points, invitee, nias_points, offering, sample_agenda, scoring }
import ./main { play }
import ./offers
import ./people { id_of, invited }

// This fails if a user can see or change what's another's, or use what's only for staff. It finds
// each export by itself. What the app is meant to share is listed here.
test "each route keeps users apart" with scenarios {
  set_time_limit(5m)
  access_test.run(play, set_up_users, [
    :shared("/_calls/account/join"),
    :shared("/_calls/reset/*"),
  ])
}

// The test above lets a `:shared` route send anything. This one plays a scene twice, changing only
// a secret, and fails if any route then sends an outsider something different. privacy.tests does
// the same for points and negotiations.
test "only staff can tell what a member's email address is" with scenarios {
  set_time_limit(5m)
  two_worlds.run(play, worlds => {
    (admin, (bo, _)) = (signed_in("admin"), invited("bo"))
    cast().use_each_write()
    _ = worlds.secretly_either(
      owner: admin,
      outsiders: [bo, anonymous()],
      () => admin.post_call(Server.people.invite("Ann", "ann@example.com", :client)),
      () => admin.post_call(Server.people.invite("Ann", "amy@example.com", :client)),
    )
  })
}

// This sends made-up requests, and fails if one panics or breaks a rule.
test "no request breaks a rule" (seed: request_search.Seed) with scenarios {
  set_time_limit(5m)
  request_search.run(play, seed, set_up_users, requests: 300)
}

// List what a lower role may use after `except`, so that a route that's added later is refused too.
const only_for_admins = """
  /_calls/people/* except /_calls/people/list /_calls/people/invite /_calls/people/withdraw
  /_calls/people/set_disabled
  """

// This is called for each of two users, on one server. If the test can't make an export work, it
// prints a line to add here, and a release waits for that.
fn set_up_users(name: Str) -> Customer {
  (user, signed_out, admin) = (joined(name), joined("old-{name}"), signed_in("admin"))
  expect signed_out.post("/_calls/sign_out", "").status() == 204
  ((clerk, _), (leaver, leaver_id)) =
    (invited("clerk-{name}", :agent), invited("left-{name}", :agent))
  ((nanny, nanny_id), family_id) = (invited("nanny-{name}"), id_of(admin, name))
  agenda = Agenda { ..sample_agenda(), title: "Care for {name}" }
  id = clerk.send(Server.agendas.open(family_id, nanny_id, agenda))
  _ = clerk.send(Server.agendas.revise(id, calls.Edit.of(agenda, agenda)))
  _ = clerk.send(Server.agendas.terms_of(id))
  _ = user.send(scoring(id, fays_points))
  _ = nanny.send(scoring(id, nias_points))
  nanny.send(offering(id, 0, [2, 0, 2], "Hello, {name}"))
  user.send(offering(id, 1, [0, 0, 0]))
  nanny.send(Server.offers.accept(id, 2))
  user.send(ending(leaver.send(Server.agendas.open(family_id, nanny_id, agenda)), 0))

  // Two more nannies are sides before they've accepted, in negotiations that are started from the
  // first. The search can withdraw the second nanny.
  for guest in ["gone-{name}", "new-{name}"] {
    guest_id = invitee(clerk, guest)
    _ = clerk.send(Server.agendas.open(family_id, guest_id, agenda, id))
  }

  clerk.send(Server.people.withdraw(id_of(admin, "gone-{name}")))
  Customer {
    people: [user, nanny],
    staff: [copy admin, copy clerk],  // They may see every user's data.
    staff_only: ["/_calls/people/*", "/_calls/agendas/*"],
    refused: [(signed_out, "/_calls/account/my_name"), (clerk, only_for_admins)],
    leavers: [(leaver, admin.new_call(Server.people.set_disabled(leaver_id, true)))],
  }
}
