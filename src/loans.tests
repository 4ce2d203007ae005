import test_tabs { css }
import server/scenarios { becomes_true }
import ./helpers { add_household, add_item, book_with, day, invited, lend_to, seen_loan, signed_in }
import ./main { play }
import ./periods

with scenarios

test "a return is recorded once, by the loan's volunteer, and frees the item" {
  play(() => {
    (admin, (ann, _), (bo, _)) = (signed_in("admin"), invited("ann"), invited("bo"))
    (chair, som) = (add_item(admin, "WC-1"), add_household(ann, "Som"))
    lend_to(ann, som, chair)
    returning = Server.loans.record_return(seen_loan(ann, som))
    expect bo.send(returning) fails e and e.kind is :forbidden
    ann.send(returning)
    expect admin.send(returning) fails e and e.message == "That item has already come back."
    expect ann.send(Server.loans.of_household(som)).is_empty()
    lend_to(bo, add_household(bo, "Dam"), chair)
  })
}

test "a household gives an item back without being asked" with test_tabs {
  play(() => {
    admin = signed_in("admin")
    som = add_household(admin, "Som")
    lend_to(admin, som, add_item(admin, "WC-1"))
    tab = admin.open_tab("/households/{som}")
    tab.click("It came back")
    tab.type("Note (optional)", "She's walking again.")
    tab.click("Record the return")
    expect tab.is_visible("They have nothing on loan.")
    expect tab.texts(css(".diary p"))[..2] == ["Wheelchair WC-1 came back.", "She's walking again."]
  })
}

test "an offer can be taken back, which leaves the guarantee as it was" with test_tabs {
  play(() => {
    admin = signed_in("admin")
    som = add_household(admin, "Som")
    lend_to(admin, som, add_item(admin, "WC-1"), on: "2027-02-01")
    tab = admin.open_tab("/households/{som}")
    expect not tab.is_visible("Still needed")
    tab.click("Could spare it")
    tab.click("Mark as spare")
    expect tab.is_visible("Spare since Mar 1, 2027") and tab.is_visible("Still needed")
    tab.click("Not spare after all")
    expect tab.texts(css(".guarantee span"))
      == ["Guaranteed until May 2, 2027", "62 days left", "Lent on Feb 1, 2027"]
  })
}

test "a continuing need starts the period again from today, and takes back the offer"
    with test_tabs {
  play(() => {
    admin = signed_in("admin")
    som = add_household(admin, "Som")
    lend_to(admin, som, add_item(admin, "WK-1", :walker), on: "2026-06-01")
    admin.send(Server.loans.record_offer(seen_loan(admin, som)))
    tab = admin.open_tab("/households/{som}")
    expect tab.is_visible("Guarantee ended on Jul 31, 2026")
    tab.click("Still needed")
    expect tab.is_visible("They won't be asked for it until after Apr 30, 2027.")
    tab.click("Record the need")
    expect tab.texts(css(".guarantee span"))
      == ["Guaranteed until Apr 30, 2027", "60 days left", "Lent on Jun 1, 2026"]
    expect tab.attribute(css(".bar > div"), "style") == "width: 0%;"
    expect tab.texts(css(".diary p"))[0]
      == "Walker WK-1 is still needed, and guaranteed until Apr 30, 2027."
  })
}

test "a continuing need isn't recorded until the last guaranteed day is over" {
  play(() => {
    admin = signed_in("admin")
    (som, dam) = (add_household(admin, "Som"), add_household(admin, "Dam"))
    lend_to(admin, som, add_item(admin, "WC-1"), on: "2026-12-01")
    lend_to(admin, dam, add_item(admin, "WC-2"), on: "2026-11-30")
    expect admin.send(Server.loans.record_need(seen_loan(admin, som))) fails e
      and e.message.contains("still guaranteed")
    expect admin.send(Server.loans.record_need(seen_loan(admin, dam))) == day("2027-05-30")
  })
}

test "a continuing need under a shorter period doesn't take away days that were promised"
    with test_tabs {
  play(() => {
    admin = signed_in("admin")
    som = add_household(admin, "Som")
    lend_to(admin, som, add_item(admin, "WC-1"))
    _ = admin.send(Server.periods.set(:wheelchair, calls.Edit.of(90, 7)))
    admin.send(Server.loans.record_offer(seen_loan(admin, som)))
    tab = admin.open_tab("/households/{som}")
    tab.click("Still needed")
    expect tab.is_visible("They won't be asked for it until after May 30, 2027.")
    expect admin.send(Server.loans.record_need(seen_loan(admin, som))) == day("2027-05-30")
  })
}

test "an offer that arrives late doesn't undo a newer answer" {
  play(() => {
    (admin, (ann, _)) = (signed_in("admin"), invited("ann"))
    som = add_household(ann, "Som")
    lend_to(ann, som, add_item(admin, "WC-1"), on: "2026-01-01")
    late_offer = Server.loans.record_offer(seen_loan(admin, som))
    _ = ann.send(Server.loans.record_need(seen_loan(ann, som)))
    expect admin.send(late_offer) fails e and e.code == "changed_elsewhere"
  })
}

test "another volunteer can't record an offer or a continuing need, or take an offer back" {
  play(() => {
    (admin, (ann, _), (bo, _)) = (signed_in("admin"), invited("ann"), invited("bo"))
    som = add_household(ann, "Som")
    lend_to(ann, som, add_item(admin, "WC-1"), on: "2026-01-01")
    expect bo.send(Server.loans.record_offer(seen_loan(ann, som))) fails e and e.kind is :forbidden
    ann.send(Server.loans.record_offer(seen_loan(ann, som)))
    expect bo.send(Server.loans.record_need(seen_loan(ann, som))) fails e and e.kind is :forbidden
    expect bo.send(Server.loans.withdraw_offer(seen_loan(ann, som))) fails e
      and e.kind is :forbidden
  })
}

test "a return that was a mistake is undone, and the loan goes on as it was" with test_tabs {
  play(() => {
    admin = signed_in("admin")
    som = add_household(admin, "Som")
    lend_to(admin, som, add_item(admin, "WC-1"), on: "2027-02-01")
    admin.send(Server.loans.record_return(seen_loan(admin, som)))
    tab = admin.open_tab("/households/{som}")
    tab.click("That was a mistake")
    expect tab.texts(css(".guarantee span"))
      == ["Guaranteed until May 2, 2027", "62 days left", "Lent on Feb 1, 2027"]
    expect not tab.is_visible("That was a mistake")
  })
}

test "a return isn't undone by another volunteer, on a later day, or once the item is lent again" {
  play(() => {
    (admin, (bo, _)) = (signed_in("admin"), invited("bo"))
    (som, chair) = (add_household(admin, "Som"), add_item(admin, "WC-1"))
    lend_to(admin, som, chair)
    admin.send(Server.loans.record_return(seen_loan(admin, som)))
    undoing =
      Server.loans.undo_return(Seen.of(admin.send(Server.loans.returned_today(som))[0].version))
    expect bo.send(undoing) fails e and e.kind is :forbidden

    if each(true, false) {
      scenarios.wait(9h)
    } else {
      lend_to(bo, add_household(bo, "Dam"), chair)
    }

    expect admin.send(Server.loans.returned_today(som)).is_empty()
    expect admin.send(undoing) fails e and e.message.contains("only be undone on the same day")
  })
}

test "a return that needed repair can be undone once the item is fit to lend, on the same day"
    with test_tabs {
  play(() => {
    book = book_with(1)
    book.lend("Kham", 1, on: "2027-02-01")
    tab = book.malee.open_tab("/households/{book.home("Kham")}")
    tab.click("It came back")
    tab.click("It needs repair before it's lent again")
    tab.click("Record the return")
    expect tab.is_visible("They have nothing on loan.") and not tab.is_visible("That was a mistake")

    book.set_condition(1, :usable)
    expect becomes_true(15s, () => tab.is_visible("That was a mistake"))
    tab.click("That was a mistake")
    expect tab.texts(css(".guarantee span"))
      == ["Guaranteed until May 2, 2027", "62 days left", "Lent on Feb 1, 2027"]
  })
}
