import server/access_test { Customer }
import server/scenarios { TestClient, anonymous }
import server/two_worlds
import ./account { joined, signed_in }
import ./cold_store { add_lane, between, changing, enter, order, putting_off, seen }
import ./main { play }
import ./people { invited }
import ./loads
import ./replan

// This finds each export by itself, and fails if a planner can change what's another's, or use
// what's only for a floor manager. Everyone reads the same plan, so those queries are listed.
test "each route keeps users apart" with scenarios {
  set_time_limit(5m)
  access_test.run(play, set_up_users, [
    :shared("/_calls/account/join"),
    :shared("/_calls/reset/*"),
    :shared("/_calls/lanes/list"),
    :shared("/_calls/listing/*"),
    :shared("/_calls/loads/details"),
    :shared("/_calls/loads/offers"),
    :shared_input("/_calls/loads/*", "lane_id"),  // The lanes are everyone's.
    :shared_reply("/_calls/trucks/put_off"),      // It counts the whole store, or names a lane.
  ])
}

// The test above lets a `:shared` route send anything. This one plays a scene twice, changing only
// a secret, and fails if any route then sends an outsider something different.
test "only a floor manager can tell what a planner's email address is" with scenarios {
  set_time_limit(5m)
  two_worlds.run(play, worlds => {
    (admin, (bo, _)) = (signed_in("admin"), invited("bo"))
    _ = worlds.secretly_either(
      owner: admin,
      outsiders: [bo, anonymous()],
      () => admin.post_call(Server.people.invite("Ann", "ann@example.com", :planner)),
      () => admin.post_call(Server.people.invite("Ann", "amy@example.com", :planner)),
    )

    lane_id = add_lane(admin, "A", 10)
    work_on_loads(bo, lane_id, "Lidl")
    own = enter(bo, order("Aldi", 1, lane_id, "03-04 08:00", "03-04 12:00"))
    expect bo.post_call(Server.loads.set_locked(seen(bo, own), true)).status() == 403
    expect bo.post_call(Server.replan.apply([], 1)).status() == 403
  })
}

// List what a lower role may use after `except`, so that a route that's added later is refused too.
const only_for_admins = """
  /_calls/people/* except /_calls/people/list /_calls/people/invite /_calls/people/withdraw
  /_calls/people/set_disabled
  """

// The test can't guess a valid load, so this shows it one call of each kind.
fn work_on_loads(planner: TestClient, lane_id: Str, customer: Str) {
  id = enter(planner, order(customer, 1, lane_id, "03-02 08:00", "03-02 12:00"))
  _ = planner.send(changing(planner, id, order(customer, 2, lane_id, "03-02 08:00", "03-02 12:00")))
  planner.send(Server.loads.move(seen(planner, id), lane_id, 0))
  _ = planner.send(Server.loads.offers(id, 1, between("03-02 09:00", "03-02 14:00")))
  canceled = enter(planner, order(customer, 1, lane_id, "03-03 08:00", "03-03 12:00"))
  _ = planner.send(putting_off(planner, canceled))
  planner.send(Server.loads.remove(seen(planner, canceled)))
}

// This is called for each of two planners, on one server.
fn set_up_users(name: Str) -> Customer {
  (user, signed_out, admin) = (joined(name), joined("old-{name}"), signed_in("admin"))
  expect signed_out.post("/_calls/sign_out", "").status() == 204
  ((clerk, _), (leaver, leaver_id)) =
    (invited("clerk-{name}", :manager), invited("left-{name}", :manager))
  lane_id = add_lane(admin, name, 60)
  work_on_loads(user, lane_id, name)
  work_on_loads(leaver, lane_id, "left-{name}")
  locked = enter(user, order(name, 1, lane_id, "03-04 08:00", "03-04 12:00"))
  admin.send(Server.loads.set_locked(seen(admin, locked), true))
  admin.send(Server.loads.set_locked(seen(admin, locked), false))
  Customer {
    people: [user],
    staff: [copy admin, copy clerk],  // They may see every user's data.
    staff_only: [
      "/_calls/people/*",
      "/_calls/lanes/* except /_calls/lanes/list",
      "/_calls/loads/set_locked",
      "/_calls/replan/*",
    ],
    refused: [(signed_out, "/_calls/account/my_name"), (clerk, only_for_admins)],
    leavers: [(leaver, admin.new_call(Server.people.set_disabled(leaver_id, true)))],
  }
}
