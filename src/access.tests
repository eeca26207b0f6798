import calls { Seen }
import server/access_test { Customer }
import server/scenarios { Reply, TestClient, anonymous, as_user, checkpoint }
import server/two_worlds
import ./account { joined, mailed_code, signed_in }
import ./chamber { Chamber, pausing, resuming, withdrawing }
import ./duplicates
import ./gifts
import ./main { play }
import ./people { invited }
import ./podium
import ./registration
import ./reset
import ./rows { UserName }
import ./hearings

// This fails if a user can see or change what's another's, or use what's only for staff. It finds
// each export by itself, so keep it when you replace the example. If the app is meant to share
// something, list that here.
test "each route keeps users apart" with scenarios {
  set_time_limit(5m)
  access_test.run(play, set_up_users, [
    :shared("/_calls/account/join"),
    :shared("/_calls/reset/*"),
    :shared("/_calls/matters/list"),
    :shared("/_calls/matters/one"),
    :shared("/_calls/board/show"),
    :shared("/_calls/record/show"),
    :shared_input("POST /_calls/registration/register", "matter_id"),  // A matter is nobody's own.
  ])
}

// The test above lets a `:shared` route send anything. This one plays a scene twice, changing only
// a secret, and fails if any route then sends an outsider something different. Copy it for each
// thing that your app hides, such as a private title or a bid.
test "only staff can tell what a member's email address is" with scenarios {
  set_time_limit(5m)
  two_worlds.run(play, worlds => {
    (admin, (bo, _)) = (signed_in("admin"), invited("bo"))
    _ = worlds.secretly_either(
      owner: admin,
      outsiders: [bo, anonymous()],
      () => admin.post_call(Server.people.invite("Ann", "ann@example.com", :resident)),
      () => admin.post_call(Server.people.invite("Ann", "amy@example.com", :resident)),
    )

    chamber = Chamber()
    _ = chamber.at_desk("Cy", :support)
    interfere_with_a_speech(chamber, [bo, anonymous()])
  })
}

test "taking part in a hearing doesn't give away a resident's email address" with scenarios {
  set_time_limit(5m)
  two_worlds.run(play, worlds => {
    (chamber, (bo, _)) = (Chamber(), invited("bo"))
    _ = worlds.secretly_either(
      owner: chamber.clerk,
      outsiders: [bo, anonymous()],
      () => register_ann(chamber, mailbox: "ann"),
      () => register_ann(chamber, mailbox: "amy"),
    )

    give_to_first_speaker(chamber, bo)
    interfere_with_a_speech(chamber, [bo, anonymous()])
  })
}

test "only clerks and the resident can tell where they live" with scenarios {
  set_time_limit(5m)

  // The order and the record show each differently.
  fate = each("waits", "speaks", "is struck out", "is removed")
  two_worlds.run(play, worlds => {
    chamber = Chamber()
    (ann, (bo, _)) = (joined("ann"), invited("bo"))
    _ = worlds.secretly_either(
      owner: ann,
      outsiders: [bo, anonymous()],
      () => ann.post_call(Server.registration.register(chamber.id, :oppose, "4 Heron Way")),
      () => ann.post_call(Server.registration.register(chamber.id, :oppose, "19 Otter Lane")),
    )

    offer_first_speaker(chamber, ann)
    give_to_first_speaker(chamber, bo)
    _ = ann.send(Server.registration.mine(chamber.id))  // Leaving erases the address.
    if fate == "is struck out" { strike_out_first_speaker(chamber) }
    if fate == "is removed" { remove_first_speaker(chamber) }
    if fate != "waits" { interfere_with_a_speech(chamber, [bo, anonymous()]) }
    for i, outsider in [bo, anonymous()] { accept_invitation(outsider, "guest-{i}") }
  })
}

fn accept_invitation(browser: TestClient, mailbox: Str, name: UserName = "Guest") {
  since = checkpoint()
  signed_in("admin").send(Server.people.invite(name, "{mailbox}@example.com", :resident))
  browser.send(Server.reset.set_password(mailed_code(mailbox, since), "a-password"))
}

fn register_ann(chamber: Chamber, mailbox: Str) -> Reply {
  accept_invitation(anonymous(), mailbox, name: "Ann")
  ann = signed_in(mailbox)
  reply = ann.post_call(Server.registration.register(chamber.id, :oppose, "4 Heron Way"))
  offer_first_speaker(chamber, ann)

  // The outsiders repeat the scene's requests, so they'd otherwise sign in as her.
  ann.send(Server.account.change_password("a-password", "her-own-password"))
  reply
}

fn offer_first_speaker(chamber: Chamber, owner: TestClient) {
  owner.send(Server.gifts.set_spokesperson(chamber.board().order[0].ticket, true))
}

// A donor is told more about their spokesperson than other residents are.
fn give_to_first_speaker(chamber: Chamber, donor: TestClient) {
  spokesperson = chamber.board().order[0].ticket
  ticket = donor.send(Server.registration.register(chamber.id, :oppose, "1 Elm Street"))
  donor.send(Server.gifts.give(ticket, spokesperson))
}

fn strike_out_first_speaker(chamber: Chamber) {
  duplicate = chamber.board().order[0].ticket
  chamber.clerk.send(Server.duplicates.strike_out(duplicate, chamber.at_desk("Cy", :oppose)))
}

// A card from the desk then takes their turn.
fn remove_first_speaker(chamber: Chamber) {
  chamber.remove(chamber.board().order[0].ticket)
  _ = chamber.at_desk("Cy", :oppose)
}

// The outsiders try each call of the podium's and a recess's, and a strike, just when it would work
// for a clerk.
fn interfere_with_a_speech(chamber: Chamber, outsiders: [TestClient]) {
  chamber.open()
  ticket = chamber.board().order[0].ticket
  original = chamber.at_desk("Di", :neutral)
  for outsider in outsiders {
    expect outsider.send(Server.podium.pass_over(Seen.of(ticket))) fails _
    expect outsider.send(Server.podium.start(Seen.of(ticket))) fails _
    expect outsider.send(Server.duplicates.strike_out(ticket, original)) fails _
  }

  chamber.start_next()
  started = chamber.board().podium?.started else panic("someone is speaking")
  for outsider in outsiders {
    expect outsider.send(Server.podium.cancel(ticket, started)) fails _
    expect outsider.send(Server.podium.record(ticket, started)) fails _
    expect outsider.send(pausing(chamber.speaking())) fails _
  }

  for outsider in outsiders {
    expect outsider.send(Server.hearings.call_recess(chamber.recess_id(), 10)) fails _
  }

  chamber.call_recess()
  for outsider in outsiders {
    expect outsider.send(chamber.new_length(5)) fails _
    expect outsider.send(Server.hearings.resume(chamber.recess_id())) fails _
  }

  chamber.clerk.send(chamber.new_length(5))
  chamber.resume_hearing()
  for outsider in outsiders { expect outsider.send(resuming(chamber.speaking())) fails _ }
  chamber.resume_speech()
  chamber.pause()
  chamber.record()
}

// List what a lower role may use after `except`, so that a route that's added later is refused too.
const only_for_admins = """
  /_calls/people/* except /_calls/people/list /_calls/people/invite /_calls/people/withdraw
  /_calls/people/set_disabled
  """

// This is called for each of two users, on one server. If the test can't make an export work, it
// prints a line to add here, and a release waits for that.
fn set_up_users(name: Str) -> Customer {
  (user, signed_out, admin) = (joined(name), joined("old-{name}"), signed_in("admin"))
  expect signed_out.post("/_calls/sign_out", "").status() == 204
  ((clerk, _), (leaver, leaver_id)) =
    (invited("clerk-{name}", :clerk), invited("left-{name}", :clerk))
  chamber = Chamber()
  chamber.open()
  first = chamber.at_desk("First speaker", :support)
  admin.send(Server.podium.pass_over(Seen.of(first)))
  admin.send(Server.registration.check_in(first))
  chamber.hear_next()
  spokesperson = chamber.at_desk("A spokesperson", :oppose)
  undecided = user.send(Server.registration.register(chamber.id, :neutral, "{name} cottage"))
  user.send(Server.registration.change_position(undecided, :support))
  user.send(withdrawing(undecided))
  ticket = user.send(Server.registration.register(chamber.id, :oppose, "{name} cottage"))
  admin.send(Server.gifts.set_spokesperson(spokesperson, true))
  user.send(Server.gifts.give(ticket, spokesperson))
  user.send(Server.gifts.take_back(ticket, spokesperson))

  repeated = Chamber()
  duplicate = user.send(Server.registration.register(repeated.id, :oppose, "{name} cottage"))
  admin.send(Server.duplicates.strike_out(duplicate, repeated.at_desk("An original", :oppose)))

  // This leaves a matter that they can still register on, and a second speaker who can be called.
  other = Chamber()
  other.open()
  _ = other.at_desk("Only speaker", :support)
  Customer {
    people: [user],
    staff: [copy admin, copy clerk],  // They may see every user's data.
    staff_only: [
      "/_calls/people/*", "/_calls/matters/post", "/_calls/matters/update", "/_calls/hearings/*",
      "/_calls/podium/*", "/_calls/duplicates/strike_out", "/_calls/registration/everyone",
      "/_calls/registration/register_at_desk",
    ],
    refused: [(signed_out, "/_calls/account/my_name"), (clerk, only_for_admins)],
    leavers: [(leaver, admin.new_call(Server.people.set_disabled(leaver_id, true)))],
  }
}
