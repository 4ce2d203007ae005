import server/access_test { Customer }
import server/request_search
import server/scenarios { TestClient, anonymous }
import server/two_worlds
import ./equipment
import ./helpers {
  add_household, add_item, add_request, cancel_call, day, invited, lend_to, list_call, seen_loan,
  shown_outcome, signed_in, swap_call,
}
import ./households
import ./lending
import ./loans
import ./main { play }
import ./people
import ./requests

// This fails if a volunteer can see or change what's another's, or use what's only for the
// coordinator. It finds each export by itself.
test "each route keeps users apart" with scenarios {
  set_time_limit(5m)
  access_test.run(play, name => set_up_users(name, spares: 4), [
    :shared("/_calls/reset/*"),
    :shared("/_calls/equipment/list"),
    :shared("/_calls/periods/days"),
    :shared("/_calls/waiting/*"),
    // The equipment is the whole village's.
    :shared_input("POST /_calls/lending/lend", "item_id"),
    :shared_input("POST /_calls/swapping/swap", "item_id"),
    :shared_input("POST /_calls/requests/add", "ruled_out"),
    :shared_input("POST /_calls/requests/rule_out", "now"),
  ])
}

// The test above lets a `:shared` route send anything. This one plays a scene twice, changing only
// a secret, and fails if any route then sends an outsider something different.
test "only the coordinator can tell what a volunteer's email address is" with scenarios {
  set_time_limit(5m)
  two_worlds.run(play, worlds => {
    (admin, (bo, _)) = (signed_in("admin"), invited("bo"))
    _ = worlds.secretly_either(
      owner: admin,
      outsiders: [bo, anonymous()],
      () => admin.post_call(Server.people.invite("Ann", "ann@example.com", :volunteer)),
      () => admin.post_call(Server.people.invite("Ann", "amy@example.com", :volunteer)),
    )
  })
}

test "a volunteer can't tell who another's household is, or what's been noted about it"
    with scenarios {
  set_time_limit(5m)
  secret_is_contact = each(true, false)
  two_worlds.run(play, worlds => {
    (admin, (ann, _), (bo, _)) = (signed_in("admin"), invited("ann"), invited("bo"))
    (som, was) = (add_household(ann, "Som"), Contact { name: "Som" })
    lend_to(ann, som, add_item(admin, "WC-1"), on: "2026-01-01")
    _ = add_request(bo, add_household(bo, "Dam"))
    (first, second) = (
      Contact { name: "Kham", address: "1 Moo 1", phone: "081" },
      Contact { name: "Noi", address: "2 Moo 2", phone: "082" },
    )
    if secret_is_contact {
      _ = worlds.secretly_either(
        owner: ann,
        outsiders: [bo, anonymous()],
        () => ann.post_call(Server.households.update(som, calls.Edit.of(was, first))),
        () => ann.post_call(Server.households.update(som, calls.Edit.of(was, second))),
      )
    } else {
      _ = worlds.secretly_either(
        owner: ann,
        outsiders: [bo, anonymous()],
        () => ann.post_call(Server.requests.add(som, :bed, "A stroke")),
        () => ann.post_call(Server.requests.add(som, :bed, "A fall")),
      )
    }
  })
}

// Everyone sees the request's next step. With both items in repair, that's the same either way.
test "a volunteer can't tell which items another's household rules out" with scenarios {
  set_time_limit(5m)
  two_worlds.run(play, worlds => {
    (admin, (ann, _), (bo, _)) = (signed_in("admin"), invited("ann"), invited("bo"))
    [first, second] = ["WC-1", "WC-2"].map(label => {
      details = equipment.ItemDetails { label, note: "", condition: :in_repair }
      admin.send(Server.equipment.add(:wheelchair, details))
    }) else never

    request = add_request(ann, add_household(ann, "Som"))
    _ = worlds.secretly_either(
      owner: ann,
      outsiders: [bo, anonymous()],
      () => ann.post_call(list_call(request, [], [first])),
      () => ann.post_call(list_call(request, [], [second])),
    )
  })
}

test "a volunteer can't tell why the loan of another's household was canceled" with scenarios {
  set_time_limit(5m)
  two_worlds.run(play, worlds => {
    (admin, (ann, _), (bo, _)) = (signed_in("admin"), invited("ann"), invited("bo"))
    kham = add_household(ann, "Kham")
    _ = (add_request(ann, kham), add_request(bo, add_household(bo, "Dam")))
    lend_to(ann, kham, add_item(admin, "WC-1"))
    shown = shown_outcome(admin, kham)
    _ = worlds.secretly_either(
      owner: admin,
      outsiders: [bo, anonymous()],
      () => admin.post_call(cancel_call(shown, "Not Kham's house")),
      () => admin.post_call(cancel_call(shown, "She has died")),
    )
  })
}

// Each seed takes a quarter of a minute, so this has just two. To search further, make the seed a
// parameter of the test.
test "no request breaks a rule or makes the server panic" with scenarios {
  set_time_limit(10m)
  request_search.run(play, each(1, 2), name => set_up_users(name))
}

// This is called for each of two volunteers, on one server. The line is the whole village's, and
// the access test may put the first volunteer's households in it before the second is set up. The
// `spares` are for those, so that the second can still lend.
fn set_up_users(name: Str, spares: Int = 0) -> Customer {
  ((user, user_id), (signed_out, _), admin) =
    (invited(name), invited("old-{name}"), signed_in("admin"))
  expect signed_out.post("/_calls/sign_out", "").status() == 204
  (leaver, leaver_id) = invited("left-{name}", :coordinator)
  _ = user.send(Server.households.add(Contact { name: "Uncle {name}" }, user_id))
  _ = admin.send(Server.people.rename(user_id, calls.Edit.of(name, "{name} S.")))

  // The test has these people try to add equipment first, so none is added until they all exist.
  for i in 0..spares { _ = add_item(admin, "SPARE-{name.size}-{i}") }
  keep_the_book(user, admin, name)
  add_spare_equipment(admin, name)
  Customer {
    people: [user],
    staff: [copy admin],
    staff_only: [
      "/_calls/people/*", "/_calls/equipment/add",
      "/_calls/equipment/update", "/_calls/periods/set",
      "/_calls/households/reassign", "/_calls/canceling/*",
    ],
    refused: [(signed_out, "/_calls/account/me")],
    leavers: [(leaver, admin.new_call(Server.people.set_disabled(leaver_id, true)))],
  }
}

// The test copies these requests, and has the other volunteer try them.
fn keep_the_book(user: TestClient, admin: TestClient, name: Str) {
  borrower = add_household(user, "Grandmother {name}")
  lend_to(user, borrower, add_item(admin, "WC-{name.size}"), on: "2026-01-01")
  user.send(Server.loans.record_offer(seen_loan(user, borrower)))
  user.send(Server.loans.withdraw_offer(seen_loan(user, borrower)))
  narrow = ["A", "B"].map(it => add_item(admin, "WK-{name.size}{it}", :walker))
  request = user.send(Server.requests.add(borrower, :walker, "{name} has had a fall", narrow))
  _ = user.send(list_call(request, narrow, narrow[..1]))

  // A copy of that request is refused for any other kind, since it rules out walkers.
  _ = add_request(user, borrower, :bed)

  neighbor = add_household(user, "Neighbor {name}")
  contact = Contact { name: "Neighbor {name}" }
  _ = user.send(Server.households.update(neighbor, calls.Edit.of(contact, Contact {
    ..contact,
    address: "By {name}'s well",
  })))

  _ = user.send(Server.lending.lend(lending.NewLoan {
    household_id: neighbor,
    item_id: add_item(admin, "OLD-{name.size}"),
    lent_on: day("2027-03-01"),
    request_id: add_request(user, neighbor),
  }))

  user.send(Server.loans.record_return(seen_loan(user, neighbor)))
  returned = user.send(Server.loans.returned_today(neighbor))[0].version
  user.send(Server.loans.undo_return(calls.Seen.of(returned)))
  user.send(Server.loans.record_return(seen_loan(user, neighbor)))

  stranger = add_household(user, "Stranger {name}")
  lend_to(user, stranger, add_item(admin, "WRONG-{name.size}"))
  admin.send(cancel_call(shown_outcome(admin, stranger), "{name} went to the wrong house"))

  // With this any earlier, the test finds no return to look at.
  sound = add_item(admin, "NEW-{name.size}")
  user.send(swap_call(seen_loan(user, borrower), sound, "{name} took the broken one"))
}

fn add_spare_equipment(admin: TestClient, name: Str) {
  bed = add_item(admin, "BED-{name.size}", :bed)
  var details = equipment.ItemDetails { label: "BED-{name.size}", note: "" }
  for condition in [book.Condition.in_repair, :retired, :usable] {
    change = calls.Edit.of(details, equipment.ItemDetails { ..details, condition })
    details = admin.send(Server.equipment.update(bed, change))
  }
}
