import calls { Edit, Seen }
import server/access_test { Customer }
import server/scenarios { Reply, TestClient, anonymous, checkpoint }
import server/two_worlds
import ../share/airport_time { WallTime }
import ../share/airports { FlightNumber }
import ./account { joined, mailed_code, signed_in }
import ./announcements { Announcement }
import ./call_list
import ./corrections { Deletion }
import ./delays
import ./desk { Desk, at, at_desk, deletion, entry, named, new_desk, pair, retyped }
import ./duplicates { Pair }
import ./entries { FlightEntry }
import ./handling
import ./history
import ./main { play }
import ./model/reason { Wording }
import ./model/traveler { TravelerName }
import ./outcomes
import ./people { invited }
import ./reasons
import ./reset
import ./settling
import ./shown { Version }
import ./trail
import ./travelers

// The whole desk works on the same delays, so nothing is kept apart among its people. This fails if
// a visitor or someone who has left gets in, or if an agent can use what's only for supervisors.
test "each route keeps out those whom it isn't for" with scenarios {
  set_time_limit(5m)
  access_test.run(play, set_up_users, [:shared("/*")])
}

// The test above lets a `:shared` route send anything. These play a scene twice, changing only a
// secret, and fail if any route then sends an outsider something different.
test "only a supervisor can tell what an invited agent's email address is" with scenarios {
  set_time_limit(10m)
  two_worlds.run(play, worlds => hide_address(edit worlds, has_worked: false))
}

// The outsiders replay the scene's requests, so they have Cy's password, and can rightly sign in.
// The test above covers that route.
test "nor does an agent's work on a delay give their address away" with scenarios {
  set_time_limit(10m)
  two_worlds.run(play, worlds => hide_address(edit worlds, has_worked: true), except: [
    "POST /_calls/account/sign_in",
  ])
}

fn hide_address(edit worlds: two_worlds.Worlds, has_worked: Bool) {
  (desk, admin) = (new_desk(), signed_in("admin"))
  _ = worlds.secretly_either(
    owner: admin,
    outsiders: [copy desk.bo, anonymous()],
    () => add_cy(desk, admin, "cy", has_worked),
    () => add_cy(desk, admin, "zo", has_worked),
  )

  expect try_everything(desk, anonymous()).all(reply => reply.status() == 401)
  expect try_everything(desk, desk.bo).map(reply => reply.status())
    == List.filled(25, 200) + [403, 403, 403]
}

// Cy's address begins with `mailbox`. If Cy has worked, it's on the delay that the outsiders use.
fn add_cy(desk: Desk, admin: TestClient, mailbox: Str, has_worked: Bool) -> Reply {
  since = checkpoint()
  invitation = admin.post_call(Server.people.invite("Cy", "{mailbox}@example.com", :agent))
  if not has_worked { return invitation }
  anonymous().send(Server.reset.set_password(mailed_code(mailbox, since), "a-password"))
  signed_in(mailbox).post_call(Server.announcements.open(entry("UA 482"), desk.heard("22:30")))
}

// The first test makes up its arguments. These are known to work, until the person leaves.
test "someone who has left can't use the ids that they know" with scenarios {
  at_desk(desk => {
    (leaver, leaver_id) = invited("lee", :supervisor)
    _ = leaver.send(Server.announcements.open(entry("UA 482"), desk.heard("22:30")))
    has_left = each(false, true)
    if has_left {
      signed_in("admin").send(Server.people.set_disabled(leaver_id, true))
    }

    for reply in try_everything(desk, leaver) {
      expect reply.status() == if has_left { 401 } else { 200 }
    }
  })
}

// Has someone call each export that takes a delay or a traveler, on UA 482's. Ann supplies the
// arguments, so that every call would work for a supervisor. An agent may make all but the last
// three.
fn try_everything(desk: Desk, who: TestClient) -> List<Reply> {
  (id, other_id) = (desk.delay("UA 482", ["22:30", "22:45"]), desk.delay("LH 9052", ["22:30"]))
  name: TravelerName = "Sent by {who.name}"
  desk.ann.send(Server.travelers.add(id, name, "", at("04:00")))
  traveler_id = copy named(desk, id, name).id
  steps = desk.shown(id).steps
  to_weather = Edit.of(desk.heard("22:30"), desk.heard("22:30", "Weather"))
  to_denver = Edit.of(entry("UA 482"), FlightEntry { ..entry("UA 482"), destination: "DEN" })
  [
    who.post_call(Server.announcements.open(entry("UA 482"), desk.heard("22:30"))),
    who.post_call(Server.announcements.log(id, desk.heard("23:00"))),
    who.post_call(Server.corrections.correct_step(id, steps[0].promised, to_weather)),
    who.post_call(Server.corrections.remove_step(Seen.of(desk.shown(id)), steps[1].promised)),
    who.post_call(Server.corrections.correct_flight(id, to_denver)),
    who.post_call(Server.travelers.add(id, "Okafor", "", at("05:00"))),
    who.post_call(Server.travelers.list(id)),
    who.post_call(Server.call_list.list()),
    who.post_call(Server.call_list.stakes()),
    who.post_call(Server.call_list.one(traveler_id)),
    who.post_call(Server.trail.list(traveler_id)),
    who.post_call(Server.handling.take_charge(version_of(desk, traveler_id))),
    who.post_call(Server.handling.hand_back(version_of(desk, traveler_id))),
    who.post_call(
      Server.travelers.update(
        version_of(desk, traveler_id),
        retyped(desk, id, name, it => { it.note = "Gold" }),
      )
    ),
    who.post_call(Server.travelers.move(version_of(desk, traveler_id), other_id, at("05:00"))),
    who.post_call(Server.settling.settle(version_of(desk, traveler_id), :not_traveling)),
    who.post_call(Server.settling.undo(version_of(desk, traveler_id))),
    who.post_call(Server.travelers.remove(version_of(desk, traveler_id))),
    who.post_call(Server.outcomes.record_departure(id, at("23:10"))),
    who.post_call(Server.outcomes.may_reopen(id)),
    who.post_call(Server.outcomes.reopen(Seen.of(desk.shown(id)))),
    who.post_call(Server.outcomes.record_cancellation(other_id)),
    who.post_call(Server.delays.one(id)),
    who.post_call(Server.delays.comparisons(id)),
    who.post_call(Server.history.list(id)),
    who.post_call(Server.duplicates.candidates(id)),
    who.post_call(Server.duplicates.merge(pair(desk, id, other_id), :codeshare)),
    who.post_call(Server.corrections.delete(deletion(desk, id))),
  ]
}

fn version_of(desk: Desk, id: Str) -> Seen<Version> {
  Seen.of(
    (desk.ann.send(Server.call_list.one(id)) else panic("they've been removed")).traveler.version
  )
}

// List what a lower role may use after `except`, so that a route that's added later is refused too.
const only_for_admins = """
  /_calls/people/* except /_calls/people/list /_calls/people/invite /_calls/people/withdraw
  /_calls/people/set_disabled
  """

const only_for_members = """
  /_calls/* except /_calls/account/join /_calls/account/sign_in /_calls/reset/* /_calls/session
  /_calls/sign_out
  """

// This is called for each of two users, on one server. If the test can't make an export work, it
// prints a line to add here, and a release waits for that.
fn set_up_users(name: Str) -> Customer {
  (user, signed_out, admin) = (joined(name), joined("old-{name}"), signed_in("admin"))
  expect signed_out.post("/_calls/sign_out", "").status() == 204
  ((clerk, _), (leaver, leaver_id)) =
    (invited("clerk-{name}", :supervisor), invited("left-{name}", :supervisor))

  // The leaver works on some delays first, so there are ids that have worked for them.
  reason_id = leaver.send(Server.reasons.add(Wording { name: "Fog at {name}", hint: "" }))
  nights_ago = if name == access_test.names[0] { 0 } else { 1 }
  heard = Announcement { promised: at("22:30", nights_ago), reason_id }
  numbers: List<FlightNumber> = ["UA 482", "LH 9052"]
  ids = numbers.map(
    number => leaver.send(Server.announcements.open(entry(number, nights_ago), heard)).delay_id
  )
  _ = leaver.send(Server.announcements.log(ids[0], heard))
  promised = leaver.send(Server.delays.one(ids[0])).steps[0].promised
  answered = Announcement { ..heard, promised: WallTime { ..heard.promised, which: :first } }
  _ = leaver.send(Server.corrections.correct_step(ids[0], promised, Edit.of(heard, answered)))
  leaver.send(Server.travelers.add(ids[0], "Guest of {name}", "", at("04:00")))
  (kept, duplicate) =
    (leaver.send(Server.delays.one(ids[0])), leaver.send(Server.delays.one(ids[1])))
  clerk.send(Server.duplicates.merge(Seen.of(Pair { kept, duplicate }), :codeshare))
  slip_id = leaver.send(Server.announcements.open(entry("DL 9", nights_ago), heard)).delay_id
  slip = Deletion { delay: clerk.send(Server.delays.one(slip_id)), travelers: [] }
  clerk.send(Server.corrections.delete(Seen.of(slip)))
  admin.send(Server.people.set_disabled(leaver_id, true))
  Customer {
    people: [user],
    staff: [admin, copy clerk],  // They may see every user's data.
    staff_only: [
      "/_calls/people/*",
      "/_calls/corrections/delete",
      "/_calls/duplicates/*",
      "/_calls/reasons/* except /_calls/reasons/choices",
    ],
    refused: [(signed_out, only_for_members), (leaver, only_for_members), (clerk, only_for_admins)],
  }
}
