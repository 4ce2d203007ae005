import calls
import test_tabs { css }
import server/scenarios
import ./helpers {
  add_household, add_item, add_request, book_with, invited, lend_to, list_call, seen_loan,
  signed_in,
}
import ./loans
import ./main { play }
import ./requests

with scenarios, test_tabs

test "each request shows its own step: the shelf, an offer, the oldest loan, and then waiting" {
  play(() => {
    (admin, (ann, _), (bo, _)) = (signed_in("admin"), invited("ann"), invited("bo"))
    lend_to(ann, add_household(ann, "Newest"), add_item(admin, "WC-1"), on: "2027-02-20")
    lend_to(ann, add_household(ann, "Newer"), add_item(admin, "WC-2"), on: "2027-01-10")
    lend_to(bo, add_household(bo, "Oldest"), add_item(admin, "WC-3"), on: "2025-05-05")
    lend_to(bo, add_household(bo, "Walking"), add_item(admin, "WK-1", :walker), on: "2024-01-01")
    generous = add_household(ann, "Generous")
    lend_to(ann, generous, add_item(admin, "WC-4"), on: "2027-01-01")
    ann.send(Server.loans.record_offer(seen_loan(ann, generous)))
    _ = add_item(admin, "WC-5")
    for name in ["A", "B", "C"] { _ = add_request(ann, add_household(ann, name)) }
    _ = bo.send(Server.requests.add(add_household(bo, "D"), :wheelchair, "He has had a stroke."))
    _ = add_request(ann, add_household(ann, "E"), :bed)

    tab = ann.open_tab("/waiting")
    expect tab.texts(css("section > header p"))
      == ["4 households are waiting", "Nobody is waiting", "1 household is waiting"]
    expect tab.texts(css(".position")) == ["1", "2", "3", "4", "1"]
    expect tab.texts(css(".request h3")) == ["A", "B", "C", "One of bo’s households", "E"]
    expect tab.texts(css(".step")) == [
      "There's one on the shelf for them.",
      "ann is to ask about WC-4, which is spare.",
      "bo is to ask about WC-3, whose guarantee has ended.",
      "Nobody can be asked for them yet. They're waiting for a guarantee that ends on Apr 10, 2027.",
      "There's nobody to ask just now.",
    ]

    expect tab.count(css("button", text: "No longer needed")) == 4
    expect not tab.is_visible("He has had a stroke.")
      and bo.open_tab("/waiting").is_visible("He has had a stroke.")
  })
}

test "a volunteer adds a request, and hands over the item that then turns up" {
  play(() => {
    (admin, (ann, _)) = (signed_in("admin"), invited("ann"))
    _ = (add_household(ann, "Som"), add_item(admin, "WC-1"))
    tab = ann.open_tab("/waiting")
    tab.click("Someone needs an item")
    tab.type("Household", "Som")
    tab.click("Walker")
    tab.click("Add to the list")
    expect tab.is_visible("They're on the waiting list.")
    expect tab.is_visible("Waiting since today") and not tab.is_visible("Hand it over")

    scenarios.wait(48h)
    _ = add_item(admin, "WK-1", :walker)
    tab.reload()
    expect tab.is_visible("Has waited 2 days")
    tab.click("Hand it over")
    expect tab.texts(css("option")) == ["Walker WK-1"]
    tab.click("Record the loan")
    expect tab.is_visible("The loan is in the book, and guaranteed until May 2, 2027.")
    expect tab.count(css(".request")) == 0
  })
}

test "a household's page has its own requests, which can be withdrawn there" {
  play(() => {
    admin = signed_in("admin")
    _ = add_request(admin, add_household(admin, "Dam"), :bed)
    tab = admin.open_tab("/households/{add_household(admin, "Som")}")
    tab.click("Add to the waiting list")
    tab.click("Folding bed")
    tab.click("Add to the list")
    expect tab.texts(css(".request h3")) == ["Waiting for a folding bed"]
      and tab.texts(css(".position")) == ["2"]
    tab.click("No longer needed")
    tab.click("Take them off")
    expect tab.texts(css(".diary p"))
      == ["Stopped waiting for a folding bed.", "Began waiting for a folding bed."]
  })
}

test "lending out of turn takes the coordinator's tick" {
  play(() => {
    (admin, (ann, _)) = (signed_in("admin"), invited("ann"))
    _ = (add_request(ann, add_household(ann, "Som")), add_item(admin, "WC-1"))
    address = "/households/{add_household(ann, "Dam")}"
    (tab, office) = (ann.open_tab(address), admin.open_tab(address))
    tab.click("Lend an item")
    expect tab.is_visible("This is kept for someone who is waiting.")
      and not tab.is_visible("Lend it out of turn")
    office.click("Lend an item")
    office.click("Record the loan")
    expect office.has_text(css("dialog"), "Only the coordinator can lend out of turn.")
    office.click("Lend it out of turn")
    office.click("Record the loan")
    expect office.texts(css(".loan h3")) == ["Wheelchair WC-1"]
  })
}

test "on a guarantee's last day, every screen still treats the loan as guaranteed" {
  play(() => {
    admin = signed_in("admin")
    som = add_household(admin, "Som")
    lend_to(admin, som, add_item(admin, "WC-1"), on: "2026-12-01")
    _ = add_request(admin, add_household(admin, "Dam"))
    tab = admin.open_tab("/waiting")
    expect tab.texts(css(".step")) == [
      "Nobody can be asked for them yet. They're waiting for a guarantee that ends on Mar 1, 2027.",
    ]
    tab.click("Som")
    expect tab.texts(css(".guarantee span"))[..2] == ["Guaranteed until Mar 1, 2027", "Last day"]
    expect not tab.is_visible("Still needed")

    scenarios.wait(72h)
    tab.visit("/")
    expect tab.has_text(css(".why"), "Someone has waited 3 days for one.")
  })
}

test "guaranteed loans are listed by when they end, after a household that wants a second" {
  play(() => {
    admin = signed_in("admin")
    [renewed, recent, large] =
      ["Renewed", "Recent", "Large"].map(name => add_household(admin, name)) else never
    lend_to(admin, renewed, add_item(admin, "WC-1"), on: "2025-01-01")
    lend_to(admin, recent, add_item(admin, "WC-2"), on: "2027-02-01")
    lend_to(admin, large, add_item(admin, "WC-3"), on: "2026-01-01")
    _ = (admin.send(Server.loans.record_need(seen_loan(admin, renewed))), add_request(admin, large))
    tab = admin.open_tab("/waiting")
    expect tab.texts(css(".order a")) == ["Large", "Recent", "Renewed"]
    expect tab.texts(css(".order .badge"))
      == ["Waiting for a second", "Not until after May 2, 2027", "Not until after May 30, 2027"]
  })
}

test "each waiting household is told the day of a loan that's left for it" {
  play(() => {
    book = book_with(3)
    book.lend("Kham", 1, on: "2026-12-10")
    book.lend("Boonmee", 2, on: "2027-02-01")
    book.lend("Dao", 3)
    (kham, pim, _) = (book.ask("Kham"), book.ask("Pim"), book.ask("Noi"))
    expect book.steps()
      == ["Kham: waits until 2027-05-02", "Pim: waits until 2027-05-30", "Noi: waits"]

    book.malee.send(Server.requests.withdraw(kham))
    expect book.steps() == ["Pim: waits until 2027-03-10", "Noi: waits until 2027-05-02"]
    _ = book.malee.send(list_call(pim, [], book.ids([1])))
    expect book.steps() == ["Pim: waits until 2027-05-02", "Noi: waits until 2027-03-10"]
    scenarios.move_clock(24h * 10)
    expect book.steps() == ["Pim: waits until 2027-05-02", "Noi: WC-1"]
  })
}

// Noi can only use WC-1, so her day shows which of the two Pim took.
test "of two guarantees that end together, the older loan is taken, or else the one recorded first" {
  play(() => {
    book = book_with(2)
    (lent_on, period, for_noi) =
      each(("2027-01-31", 91, "waits until 2027-05-02"), ("2027-02-01", 90, "waits"))
    book.lend("Kham", 1, on: "2027-02-01")
    book.set_period(period)
    book.lend("Boonmee", 2, on: lent_on)
    _ = (book.ask("Pim"), book.ask("Noi", [2]))
    expect book.steps() == ["Pim: waits until 2027-05-02", "Noi: {for_noi}"]
  })
}
