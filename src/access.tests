import server/access_test { Customer }
import server/request_search
import server/scenarios { TestClient, anonymous }
import server/two_worlds
import ./equipment
import ./helpers {
  add_household, add_item, add_request, cancel_call, day, invited, lend_to, list_call, seen_loan,
  shown_outcome, signed_in, swap_call,
}
import ./households
import ./lending
import ./loans
import ./main { play }
import ./people
import ./requests

// This fails if a volunteer can see or change what's another's, or use what's only for the
// coordinator. It finds each export by itself.
test "each route keeps users apart" with scenarios {
  set_time_limit(5m)
  access_test.run(play, name => set_up_users(name, spares: 4), [
    :shared("/_calls/reset/*"),
    :shared("/_calls/equipment/list"),
    :shared("/_calls/periods/days"),
    :shared("/_calls/waiting/*"),
    // The equipment is the whole village's.
    :shared_input("POST /_calls/lending/lend", "item_id"),
    :shared_input("POST /_calls/swapping/swap", "item_id"),
    :shared_input("POST /_calls/requests/add", "ruled_out"),
    :shared_input("POST /_calls/requests/rule_out", "now"),
  ])
}

// The test above lets a `:shared` route send anything. This one plays a scene twice, changing only
// a secret, and fails if any route then sends an outsider something different.
test "only the coordinator can tell what a volunteer's email address is" with scenarios {
  set_time_limit(5m)
  two_worlds.run(play, worlds => {
    (admin, (bo, _)) = (signed_in("admin"), invited("bo"))
    _ = worlds.secretly_either(
      owner: admin,
      outsiders: [bo, anonymous()],
      () => admin.post_call(Server.people.invite("Ann", "ann@example.com", :volunteer)),
      () => admin.post_call(Server.people.invite("Ann", "amy@example.com", :volunteer)),
    )
  })
}

test "a volunteer can't tell who another's household is, or what's been noted about it"
    with scenarios {
  set_time_limit(5m)
  secret_is_contact = each(true, false)
  two_worlds.run(play, worlds => {
    (admin, (ann, _), (bo, _)) = (signed_in("admin"), invited("ann"), invited("bo"))
    (som, was) = (add_household(ann, "Som"), Contact { name: "Som" })
    lend_to(ann, som, add_item(admin, "WC-1"), on: "2026-01-01")
    _ = add_request(bo, add_household(bo, "Dam"))
    (first, second) = (
      Contact { name: "Kham", address: "1 Moo 1", phone: "081" },
      Contact { name: "Noi", address: "2 Moo 2", phone: "082" },
    )
    if secret_is_contact {
      _ = worlds.secretly_either(
        owner: ann,
        outsiders: [bo, anonymous()],
        () => ann.post_call(Server.households.update(som, calls.Edit.of(was, first))),
        () => ann.post_call(Server.households.update(som, calls.Edit.of(was, second))),
      )
    } else {
      _ = worlds.secretly_either(
        owner: ann,
        outsiders: [bo, anonymous()],
        () => ann.post_call(Server.requests.add(som, :bed, "A stroke")),
        () => ann.post_call(Server.requests.add(som, :bed, "A fall")),
      )
    }
  })
}

// Everyone sees the request's next step. With both items in repair, that's the same either way.
test "a volunteer can't tell which items another's household rules out" with scenarios {
  set_time_limit(5m)
  two_worlds.run(play, worlds => {
    (admin, (ann, _), (bo, _)) = (signed_in("admin"), invited("ann"), invited("bo"))
    [first, second] = ["WC-1", "WC-2"].map(label => {
      details = equipment.ItemDetails { label, note: "", condition: :in_repair }
      admin.send(Server.equipment.add(:wheelchair, details))
    }) else never

    request = add_request(ann, add_household(ann, "Som"))
    _ = worlds.secretly_either(
      owner: ann,
      outsiders: [bo, anonymous()],
      () => ann.post_call(list_call(request, [], [first])),
      () => ann.post_call(list_call(request, [], [second])),
    )
  })
}

test "a volunteer can't tell why the loan of another's household was canceled" with scenarios {
  set_time_limit(5m)
  two_worlds.run(play, worlds => {
    (admin, (ann, _), (bo, _)) = (signed_in("admin"), invited("ann"), invited("bo"))
    kham = add_household(ann, "Kham")
    _ = (add_request(ann, kham), add_request(bo, add_household(bo, "Dam")))
    lend_to(ann, kham, add_item(admin, "WC-1"))
    shown = shown_outcome(admin, kham)
    _ = worlds.secretly_either(
      owner: admin,
      outsiders: [bo, anonymous()],
      () => admin.post_call(cancel_call(shown, "Not Kham's house")),
      () => admin.post_call(cancel_call(shown, "She has died")),
    )
  })
}

// Each seed takes a quarter of a minute, so this has just two. To search further, make the seed a
// parameter of the test.
test "no request breaks a rule or makes the server panic" with scenarios {
  set_time_limit(10m)
  request_search.run(play, each(1, 2), name => set_up_users(name))
}

// ## The set-up
// It runs for each of two volunteers, on one server. The tests copy the calls that it makes, and
// have other people try them. They know a leak by a volunteer's name, so that goes in all that's
// private.

fn set_up_users(name: Str, spares: Int = 0) -> Customer {
  // The people come first, since a call is tried by those who exist when the set-up makes it.
  ((user, user_id), (signed_out, _), admin) =
    (invited(name), invited("old-{name}"), signed_in("admin"))
  expect signed_out.post("/_calls/sign_out", "").status() == 204
  (leaver, leaver_id) = invited("left-{name}", :coordinator)
  _ = user.send(Server.households.add(Contact { name: "Uncle {name}" }, user_id))
  _ = admin.send(Server.people.rename(user_id, calls.Edit.of(name, "{name} S.")))

  // The line is the whole village's, and the access test may put the first volunteer's households
  // in it before the second is set up. The spares are for those, so that the second can still lend.
  for i in 0..spares { _ = add_item(admin, label_for(name, "SPARE{i}")) }

  // These depend on each other only by `borrower`. But the access test finds its calls by trial, so
  // after adding or moving one, see that `stet test` lists no more routes as not tested.
  borrower = lend_and_offer(user, admin, name)
  ask_and_rule_out(user, admin, name, borrower)
  hand_over_and_return(user, admin, name)
  lend_and_cancel(user, admin, name)
  swap_broken_item(user, admin, name, borrower)
  set_each_condition(admin, name)
  Customer {
    people: [user],
    staff: [copy admin],
    staff_only: [
      "/_calls/people/*", "/_calls/equipment/add",
      "/_calls/equipment/update", "/_calls/periods/set",
      "/_calls/households/reassign", "/_calls/canceling/*",
    ],
    refused: [(signed_out, "/_calls/account/me")],
    leavers: [(leaver, admin.new_call(Server.people.set_disabled(leaver_id, true)))],
  }
}

// No two items may share a label, so each volunteer's set-up needs its own. They have a number in
// place of the name, since everyone sees the labels, and a name there would look like a leak.
fn label_for(name: Str, stem: Str) -> Text {
  number = access_test.names.find(name) else panic("that isn't one of the two volunteers")
  "{stem}-{number}"
}

// Returns the household, whose loan is still out.
fn lend_and_offer(user: TestClient, admin: TestClient, name: Str) -> Text {
  borrower = add_household(user, "Grandmother {name}")
  lend_to(user, borrower, add_item(admin, label_for(name, "WC")), on: "2026-01-01")
  user.send(Server.loans.record_offer(seen_loan(user, borrower)))
  user.send(Server.loans.withdraw_offer(seen_loan(user, borrower)))
  borrower
}

fn ask_and_rule_out(user: TestClient, admin: TestClient, name: Str, borrower: Str) {
  narrow = ["WKA", "WKB"].map(stem => add_item(admin, label_for(name, stem), :walker))
  request = user.send(Server.requests.add(borrower, :walker, "{name} has had a fall", narrow))
  _ = user.send(list_call(request, narrow, narrow[..1]))

  // A copy of that request is refused for any other kind, since it rules out walkers. This one
  // gives the tests a request to copy that rules nothing out.
  _ = add_request(user, borrower, :bed)
}

// This ends with a second return, so that there's one for the tests to list and to undo.
fn hand_over_and_return(user: TestClient, admin: TestClient, name: Str) {
  neighbor = add_household(user, "Neighbor {name}")
  contact = Contact { name: "Neighbor {name}" }
  _ = user.send(Server.households.update(neighbor, calls.Edit.of(contact, Contact {
    ..contact,
    address: "By {name}'s well",
  })))

  _ = user.send(Server.lending.lend(lending.NewLoan {
    household_id: neighbor,
    item_id: add_item(admin, label_for(name, "OLD")),
    lent_on: day("2027-03-01"),
    request_id: add_request(user, neighbor),
  }))

  user.send(Server.loans.record_return(seen_loan(user, neighbor)))
  returned = user.send(Server.loans.returned_today(neighbor))[0].version
  user.send(Server.loans.undo_return(calls.Seen.of(returned)))
  user.send(Server.loans.record_return(seen_loan(user, neighbor)))
}

fn lend_and_cancel(user: TestClient, admin: TestClient, name: Str) {
  stranger = add_household(user, "Stranger {name}")
  lend_to(user, stranger, add_item(admin, label_for(name, "WRONG")))
  admin.send(cancel_call(shown_outcome(admin, stranger), "{name} went to the wrong house"))
}

fn swap_broken_item(user: TestClient, admin: TestClient, name: Str, borrower: Str) {
  sound = add_item(admin, label_for(name, "NEW"))
  user.send(swap_call(seen_loan(user, borrower), sound, "{name} took the broken one"))
}

fn set_each_condition(admin: TestClient, name: Str) {
  var details = equipment.ItemDetails { label: label_for(name, "BED"), note: "" }
  bed = add_item(admin, details.label, :bed)
  for condition in [book.Condition.in_repair, :retired, :usable] {
    change = calls.Edit.of(details, equipment.ItemDetails { ..details, condition })
    details = admin.send(Server.equipment.update(bed, change))
  }
}
