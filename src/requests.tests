import server/scenarios { TestClient }
import ./helpers { add_household, add_item, add_request, day, invited, lend_to, signed_in }
import ./lending { NewLoan }
import ./main { play }

with scenarios

test "a household waits once for each kind, and only its volunteer records or withdraws that" {
  play(() => {
    ((ann, _), (bo, _)) = (invited("ann"), invited("bo"))
    som = add_household(ann, "Som")
    expect add_request(bo, som) fails e and e.kind is :forbidden
    (request, _) = (add_request(ann, som), add_request(ann, som, :bed))
    expect add_request(ann, som) fails e and e.message.contains("already waiting")

    expect bo.send(Server.requests.withdraw(request)) fails e and e.kind is :forbidden
    ann.send(Server.requests.withdraw(request))
    expect ann.send(Server.requests.withdraw(request)) fails e
      and e.message.contains("no longer waiting")
    _ = add_request(ann, som)
  })
}

test "the shelf is kept for those who have waited longest" {
  play(() => {
    (admin, (ann, _)) = (signed_in("admin"), invited("ann"))
    [som, dam, noi] = ["Som", "Dam", "Noi"].map(name => add_household(ann, name)) else never
    _ = (add_request(ann, som), add_request(ann, dam), add_item(admin, "WK-1", :walker))
    first = add_item(admin, "WC-1")
    expect lend_to(ann, each(dam, noi), first) fails e and e.message.contains("is kept for")

    // With one for each of them, it doesn't matter who is visited first.
    second = add_item(admin, "WC-2")
    lend_to(ann, dam, first)
    expect lend_to(ann, noi, second) fails e and e.message.contains("is kept for")
    lend_to(ann, som, second)
    lend_to(ann, noi, add_item(admin, "WC-3"))
  })
}

test "only the coordinator lends out of turn, and only by saying so" {
  play(() => {
    (admin, (ann, _)) = (signed_in("admin"), invited("ann"))
    _ = add_request(ann, add_household(ann, "Som"))
    (dam, chair) = (add_household(ann, "Dam"), add_item(admin, "WC-1"))
    loan = NewLoan {
      household_id: dam,
      item_id: chair,
      lent_on: day("2027-03-01"),
      is_out_of_turn: true,
    }

    expect ann.send(Server.lending.lend(loan)) fails e and e.kind is :forbidden
    expect lend_to(admin, dam, chair) fails e and e.message.contains("is kept for")
    _ = admin.send(Server.lending.lend(loan))
  })
}

test "a request that has just been met isn't met again with another item" {
  play(() => {
    (admin, (ann, _)) = (signed_in("admin"), invited("ann"))
    som = add_household(ann, "Som")
    loan = NewLoan {
      household_id: som,
      item_id: add_item(admin, "WC-1"),
      lent_on: day("2027-03-01"),
      request_id: add_request(ann, som),
    }

    lend_to(admin, som, add_item(admin, "WC-2"))
    expect ann.send(Server.lending.lend(loan)) fails e and e.message.contains("no longer waiting")
  })
}
