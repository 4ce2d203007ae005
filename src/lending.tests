import test_tabs { css }
import server/scenarios { becomes_true }
import ./helpers { add_household, add_item, book_with, day, invited, lend_to, loan_call, signed_in }
import ./main { play }
import ./periods
import ./loans

with scenarios

test "a loan is guaranteed for its kind's period, from the day that it was lent" {
  play(() => {
    (admin, (ann, _)) = (signed_in("admin"), invited("ann"))
    som = add_household(ann, "Som")
    expect ann.send(loan_call(som, add_item(admin, "WC-1"))).guaranteed_until == day("2027-05-30")
    expect ann.send(loan_call(som, add_item(admin, "WK-1", :walker), "2026-12-01")).guaranteed_until
      == day("2027-01-30")
  })
}

test "a new period leaves the guarantees that were already given" {
  play(() => {
    admin = signed_in("admin")
    som = add_household(admin, "Som")
    lend_to(admin, som, add_item(admin, "WC-1"))
    _ = admin.send(Server.periods.set(:wheelchair, calls.Edit.of(90, 10)))
    expect admin.send(
      loan_call(add_household(admin, "Dam"), add_item(admin, "WC-2"))
    ).guaranteed_until == day("2027-03-11")
    expect admin.send(loan_call(som, add_item(admin, "WC-3"))).guaranteed_until == day("2027-05-30")
    expect admin.send(Server.loans.of_household(som)).map(loan => "{loan.guaranteed_until}")
      == ["2027-05-30", "2027-05-30"]
  })
}

test "a day that hasn't come, a Buddhist year and a year of two digits are refused" {
  play(() => {
    admin = signed_in("admin")
    on = each("2027-03-02", "2570-03-01", "9999-12-31", "0027-03-01")
    expect lend_to(admin, add_household(admin, "Som"), add_item(admin, "WC-1"), on) fails e
      and e.message.contains("such as 2027")
  })
}

test "a loan can be dated back to 1980, and a period can be up to 3,650 days" with test_tabs {
  play(() => {
    book = book_with(2)
    expect book.lend("Kham", 1, on: "1979-12-31") fails e and e.message.contains("too long ago")
    book.lend("Kham", 1, on: "1980-01-01")
    expect book.held_by("Kham") == ["WC-1 1980-01-01 1980-03-31"]

    tab = book.admin.open_tab("/equipment")
    tab.click("Change the period for wheelchairs")
    tab.type("Guaranteed period, in days", "3651")
    tab.click("Save")
    expect tab.is_visible("Enter a number of days from 1 to 3,650.")
    tab.type("Guaranteed period, in days", "3650")
    tab.click("Save")
    book.lend("Boonmee", 2)
    expect book.held_by("Boonmee") == ["WC-2 2027-03-01 2037-02-26"]
  })
}

test "a volunteer can't lend to another's household, or lend an item that's out" {
  play(() => {
    (admin, (ann, _), (bo, _)) = (signed_in("admin"), invited("ann"), invited("bo"))
    (chair, som, dam) =
      (add_item(admin, "WC-1"), add_household(ann, "Som"), add_household(bo, "Dam"))
    expect bo.send(Server.lending.choices(som)) fails e and e.kind is :forbidden
    expect lend_to(bo, som, chair) fails e and e.kind is :forbidden
    lend_to(ann, som, chair)
    expect lend_to(bo, dam, chair) fails e and e.message == "That item is no longer on the shelf."
  })
}

test "a volunteer copies a loan from the paper book, and sees its guarantee first" with test_tabs {
  play(() => {
    (admin, (ann, _), (bo, _)) = (signed_in("admin"), invited("ann"), invited("bo"))
    lend_to(bo, add_household(bo, "Dam"), add_item(admin, "WC-1"))
    _ = (add_item(admin, "WC-2"), add_item(admin, "WK-1", :walker))
    tab = ann.open_tab("/households/{add_household(ann, "Som")}")
    tab.click("Lend an item")
    expect tab.texts(css("option")) == ["Wheelchair WC-2", "Walker WK-1"]
    expect tab.is_visible("They won't be asked for it until after May 30, 2027.")
    tab.type("Item", "Walker WK-1")
    tab.type("Lent on", "2027-02-14")
    expect tab.is_visible("They won't be asked for it until after Apr 15, 2027.")
    tab.click("Record the loan")

    expect tab.texts(css(".loan h3")) == ["Walker WK-1"]
    expect tab.texts(css(".guarantee span"))
      == ["Guaranteed until Apr 15, 2027", "45 days left", "Lent on Feb 14, 2027"]
    expect tab.attribute(css(".bar > div"), "style") == "width: 25%;"
    expect tab.texts(css(".diary p"))
      == ["Walker WK-1 was lent on Feb 14, 2027, and guaranteed until Apr 15, 2027."]

    tab.click("Equipment")
    expect tab.texts(css(".item .badge")) == ["Lent", "On the shelf", "Lent"]
    expect tab.texts(css(".borrower")) == ["One of bo’s households", "Som"]
  })
}

test "with nothing on the shelf, there's nothing to lend" with test_tabs {
  play(() => {
    admin = signed_in("admin")
    tab = admin.open_tab("/households/{add_household(admin, "Som")}")
    tab.click("Lend an item")
    expect tab.has_text(css("dialog"), "There's nothing on the shelf")
      and not tab.is_visible("Record the loan")
  })
}

test "a dialog that found the shelf empty offers an item that comes back while it's open"
    with test_tabs {
  play(() => {
    book = book_with(1)
    book.lend("Kham", 1)
    tab = book.malee.open_tab("/households/{book.home("Pim")}")
    tab.click("Lend an item")
    expect tab.has_text(css("dialog"), "There's nothing on the shelf")

    book.admin.send(Server.loans.record_return(book.seen("Kham")))
    expect becomes_true(15s, () => tab.texts(css("option")) == ["Wheelchair WC-1"])
    expect tab.is_visible("They won't be asked for it until after May 30, 2027.")
  })
}
