// Lending, and asking back, only what suits the household. Today is March 1, 2027.
import calls { Edit }
import test_tabs { css }
import server/scenarios { TestClient, move_clock }
import ./book { Condition, Thing }
import ./equipment { ItemDetails }
import ./helpers { Book, add_item, book_with, invited, list_call, relabel, wheelchair }
import ./lending { NewLoan }
import ./main { play }
import ./requests
import ./waiting { ShownRequest }

with scenarios

// ## Ruling items out

test "a change to a list keeps the request's place, date and note, and goes in the diary" {
  play(() => {
    move_clock(24h * -28)
    book = book_with(3)
    (pim, _) = (book.ask("Pim", [1, 2, 1], "hip"), book.ask("Noi"))
    move_clock(24h * 28)
    _ = each(book.malee, book.admin).send(list_call(pim, book.ids([1, 2]), book.ids([2, 3])))
    first = book.line()[0]
    expect (first.id, first.days_waited, first.note) == (pim, 28, "hip")
    expect book.first_list() == ["WC-2", "WC-3"]

    // This changes nothing.
    _ = book.malee.send(list_call(pim, book.ids([2, 3]), book.ids([3, 2])))
    expect book.diary("Pim").map(entry => entry.event) == [
      :list_changed([wheelchair("WC-3")], [wheelchair("WC-1")]),
      :list_changed([wheelchair("WC-1"), wheelchair("WC-2")], []),
      :requested(:wheelchair),
    ]
  })
}

test "a change to a list from a screen that's out of date is refused" {
  play(() => {
    book = book_with(3)
    pim = book.ask("Pim")
    _ = book.admin.send(list_call(pim, [], book.ids([1])))
    expect book.malee.send(list_call(pim, [], book.ids([2]))) fails e
      and e.code == "changed_elsewhere"
    expect book.first_list() == ["WC-1"]

    book.lend("Pim", 2)
    expect book.malee.send(list_call(pim, book.ids([1]), [])) fails e
      and e.message.contains("no longer waiting")
  })
}

test "a request only rules out items of its kind that aren't retired, and a retired one stays on" {
  play(() => {
    book = book_with(3)
    pim = book.ask("Pim", [1])
    for number in [1, 2] { book.set_condition(number, :retired) }
    book.set_condition(3, :in_repair)
    wrong = each(book.chair(2), add_item(book.admin, "WK-1", :walker), "no such item")
    for wanted in [book.ids([1]) + [wrong], []] {
      expect book.malee.send(list_call(pim, book.ids([1]), wanted)) fails e
        and e.message.contains("aren't retired")
    }

    expect book.malee.send(Server.requests.add(book.home("Noi"), :wheelchair, "", [wrong])) fails e
      and e.message.contains("aren't retired")
    _ = book.malee.send(list_call(pim, book.ids([1]), book.ids([1, 3])))
    book.set_condition(1, :usable)
    expect book.line().size == 1 and book.first_list() == ["WC-1", "WC-3"]
  })
}

test "another volunteer can't change a list, and isn't sent it" {
  play(() => {
    (book, (somchai, _)) = (book_with(2), invited("Somchai"))
    pim = book.ask("Pim", [1])
    expect somchai.send(list_call(pim, each([], book.ids([1])), book.ids([2]))) fails e
      and e.kind is :forbidden
    expect somchai.send(Server.waiting.requests())[0].ruled_out.is_empty()
    expect book.admin.send(Server.waiting.requests())[0].ruled_out.size == 1
  })
}

test "nobody meets a request with an item that it rules out, but an earlier loan may be of one" {
  play(() => {
    book = book_with(2)
    _ = book.ask("Pim", [1])
    expect book.lend("Pim", 1) fails e and e.message.contains("ruled that item out")
    expect book.lend_out_of_turn("Pim", 1) fails e and e.message.contains("ruled that item out")
    book.lend("Pim", 1, on: "2027-02-28")
    expect book.first_list() == ["WC-1"]
  })
}

// ## The shelf, and whom to ask

test "the narrow chair goes to the next in line, and only the wide one is asked for" {
  play(() => {
    book = book_with(3)
    book.lend("Kham", 1, on: "2026-01-25")
    book.lend("Boonmee", 2, on: "2026-06-02")
    _ = (book.ask("Pim", [1, 3]), book.ask("Noi"))
    expect book.steps() == ["Pim: WC-2", "Noi: shelf"]
    expect book.lend_out_of_turn("Pim", 3) fails e and e.message.contains("ruled that item out")

    _ = book.still_needs("Boonmee")
    expect book.steps() == ["Pim: waits until 2027-05-30", "Noi: shelf"]
    book.lend("Noi", 3)
  })
}

test "the shelf goes to the first in line, until that rules its item out" {
  play(() => {
    book = book_with(2)
    book.lend("Kham", 1, on: "2026-01-25")
    (pim, _) = (book.ask("Pim"), book.ask("Noi", [1]))
    expect book.steps() == ["Pim: shelf", "Noi: waits"]

    _ = book.malee.send(list_call(pim, [], book.ids([2])))
    expect book.steps() == ["Pim: WC-1", "Noi: shelf"]
    expect book.diary("Pim")[0].event == :list_changed([wheelchair("WC-2")], [])
  })
}

test "nothing suits a request that rules out all that isn't retired, until an item is added" {
  play(() => {
    book = book_with(2)
    (condition, step): (Condition, Text) =
      each((:retired, "Pim: nothing suits"), (:in_repair, "Pim: waits"))
    book.set_condition(2, condition)
    _ = book.ask("Pim", [1])
    expect book.steps() == [step]
    book.lend("Kham", 1)
    expect book.steps() == [step]
    _ = add_item(book.admin, "WC-3")
    expect book.steps() == ["Pim: shelf"]
  })
}

test "if every item is retired, nothing suits a request that ruled one out, and the others wait" {
  play(() => {
    book = book_with(1)
    _ = (book.ask("Pim", [1]), book.ask("Noi"))
    book.set_condition(1, :retired)
    expect book.steps() == ["Pim: nothing suits", "Noi: waits"]
  })
}

test "a request takes the first loan that suits it, even the only one for someone behind" {
  play(() => {
    book = book_with(4)
    book.lend("Kham", 1, on: "2026-01-25")
    book.lend("Boonmee", 2, on: "2027-02-01")
    book.offer("Boonmee")
    book.lend("Sawat", 3, on: "2027-01-01")
    book.lend("Daeng", 4, on: "2027-02-22")
    _ = (book.ask("Pim"), book.ask("Noi", [1, 3]))
    expect book.steps() == ["Pim: WC-2", "Noi: waits until 2027-05-23"]
  })
}

// ## Whose turn it is

// The shelf meets Pim, Noi and Dao, in just one arrangement.
fn tight_shelf() -> Book {
  book = book_with(3)
  _ = (book.ask("Pim", [3]), book.ask("Noi", [1]), book.ask("Dao", [2, 3]), book.ask("Kham"))
  book
}

test "a volunteer lends only what leaves an item for each of the others that the shelf meets" {
  play(() => {
    book = tight_shelf()
    expect book.steps() == ["Pim: shelf", "Noi: shelf", "Dao: shelf", "Kham: waits"]
    (name, theirs): (Str, Int?) =
      each(("Pim", some(2)), ("Noi", some(3)), ("Dao", some(1)), ("Kham", none), ("Sawat", none))
    for i, choice in book.malee.send(Server.lending.choices(book.home(name))) {
      expect (choice.verdict is :may_go) == (i + 1 == theirs)
      if i + 1 != theirs {
        why = if choice.verdict is :kept { "is kept for" } else { "ruled that item out" }
        expect book.lend(name, i + 1) fails e and e.message.contains(why)
      }
    }

    if theirs is some(number) { book.lend(name, number) }
  })
}

test "the coordinator can lend an item that's kept for another request, out of turn" {
  play(() => {
    book = tight_shelf()
    _ = book.lend_out_of_turn("Pim", 1)
    expect book.steps() == ["Noi: shelf", "Dao: waits until 2027-05-30", "Kham: shelf"]
  })
}

test "a loan that's dated before they asked takes the coordinator, unless the item is left over" {
  play(() => {
    var book = book_with(3)
    for name in ["Pim", "Noi", "Dao"] { _ = book.ask(name) }
    expect book.lend("Pim", 1, on: "2027-02-28") fails e and e.kind is :forbidden

    book.add_chair()
    book.lend("Pim", 1, on: "2027-02-28")
    expect book.lend("Pim", 4, on: "2027-02-28") fails e and e.kind is :forbidden
    _ = book.lend_out_of_turn("Pim", 4, on: "2027-02-28")
    expect book.steps() == ["Pim: shelf", "Noi: shelf", "Dao: waits"]
  })
}

test "the hand-over shows which items may go on that date, and why the others can't"
    with test_tabs {
  play(() => {
    book = tight_shelf()
    tab = book.malee.open_tab("/households/{book.home("Pim")}")
    tab.click("Hand it over")
    expect tab.texts(css(".verdicts span")) == [
      "Wheelchair WC-2", "May go", "Wheelchair WC-1", "Kept for the line", "Wheelchair WC-3",
      "Ruled out",
    ]

    tab.type("Item", "Wheelchair WC-1")
    expect tab.is_visible("This is kept for someone who is waiting.")
    tab.type("Item", "Wheelchair WC-3")
    expect tab.is_visible("This doesn't suit them, so it can't meet their request.")

    tab.type("Item", "Wheelchair WC-2")
    tab.type("Lent on", "2027-02-28")
    expect tab.count(css(".verdicts .badge", text: "Kept for the line")) == 3
    expect tab.has_text(css(".alert.warning"), "dated before they asked doesn't meet their request")
    tab.type("Lent on", "2027-03-01")
    tab.click("Record the loan")
    expect tab.texts(css(".loan h3")) == ["Wheelchair WC-2"]
  })
}

// ## Lists on the page

test "a volunteer rules items out when adding a request, seeing labels and notes" with test_tabs {
  play(() => {
    book = book_with(2)
    book.set_condition(2, :retired)
    _ = book.admin.send(Server.equipment.add(:wheelchair, ItemDetails {
      label: "WC-3",
      note: "Wide",
    }))

    _ = add_item(book.admin, "WK-1", :walker)
    tab = book.malee.open_tab("/households/{book.home("Pim")}")
    tab.click("Add to the waiting list")
    tab.click("Folding bed")
    expect tab.is_visible("The village has none of these to rule out.")
    tab.click("Walker")
    tab.click("WK-1")
    tab.click("Wheelchair")
    expect tab.texts(css(".item-boxes label")) == ["WC-1", "WC-3 · Wide"]
    tab.click("WC-1")
    tab.click("Add to the list")
    expect tab.texts(css(".ruled-out")) == ["Ruled out: WC-1"]
    expect tab.texts(css(".diary p"))
      == ["Ruled out: Wheelchair WC-1.", "Began waiting for a wheelchair."]
  })
}

test "a volunteer changes a waiting request's list, which leaves a retired item on it"
    with test_tabs {
  play(() => {
    (book, (somchai, _)) = (book_with(3), invited("Somchai"))
    _ = book.ask("Pim", [1, 3])
    book.set_condition(3, :retired)
    tab = book.malee.open_tab("/households/{book.home("Pim")}")
    tab.click("Rule items out")
    expect tab.is_checked("WC-1") and not tab.is_checked("WC-2")
    tab.click("WC-1")
    tab.click("WC-2")
    tab.click("Save")
    expect tab.texts(css(".ruled-out")) == ["Ruled out: WC-2, WC-3"]
    expect tab.texts(css(".diary p"))[0]
      == "Ruled out: Wheelchair WC-2. Allowed again: Wheelchair WC-1."

    other = somchai.open_tab("/waiting")
    expect other.texts(css(".request p"))
      == ["Waiting since today", "There's one on the shelf for them."]
    expect not other.is_visible("Rule items out")
  })
}

test "a request names an item that it rules out by its new label, and the diary by its old one"
    with test_tabs {
  play(() => {
    book = book_with(2)
    book.lend("Kham", 2, on: "2026-01-25")
    _ = book.ask("Pim", [1])
    relabel(book.admin, book.chair(1), "NARROW")
    tab = book.malee.open_tab("/households/{book.home("Pim")}")
    expect tab.texts(css(".ruled-out")) == ["Ruled out: NARROW"] and book.steps() == ["Pim: WC-2"]
    expect tab.texts(css(".diary p"))[0] == "Ruled out: Wheelchair WC-1."
  })
}

test "a list that changes while its dialog is open isn't saved over" with test_tabs {
  play(() => {
    book = book_with(2)
    (pim, tab) = (book.ask("Pim"), book.malee.open_tab("/waiting"))
    tab.click("Rule items out")
    tab.click("WC-1")
    _ = book.admin.send(list_call(pim, [], book.ids([2])))
    scenarios.wait(each(0s, 20s))
    tab.click("Save")
    expect book.first_list() == ["WC-2"] and tab.count(css("dialog")) == 1
  })
}

test "the list says that nothing suits, and the coordinator's first screen counts that by kind"
    with test_tabs {
  play(() => {
    book = book_with(2)
    book.set_condition(2, :retired)
    _ = (book.ask("Pim", [1]), book.ask("Noi"))
    walker = add_item(book.admin, "WK-1", :walker)
    for name in ["Pim", "Dao"] {
      _ = book.malee.send(Server.requests.add(book.home(name), :walker, "", [walker]))
    }

    expect book.malee.open_tab("/waiting").texts(css("#wheelchair .step"))
      == ["Nothing that the village has suits them.", "There's one on the shelf for them."]
    expect book.malee.open_tab("/").count(css(".unsuited")) == 0
    tab = book.admin.open_tab("/")
    expect tab.texts(css(".stock h3, .unsuited")) == [
      "Wheelchairs",
      "1 request that nothing suits",
      "Walkers",
      "2 requests that nothing suits",
      "Folding beds",
    ]

    _ = add_item(book.admin, "WC-3")
    tab.reload()
    expect tab.texts(css(".unsuited")) == ["2 requests that nothing suits"]
  })
}
