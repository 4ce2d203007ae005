// What happens between people: screens that are behind, races, lost replies, midnight and crashes.
import calls
import tasks
import test_tabs { css }
import server/scenarios { TestClient, becomes_true, kill, start, wait }
import ./diary
import ./equipment
import ./helpers {
  Book, add_household, add_item, add_request, book_with, cancel_call, invited, lend_to,
  lent_to_kham, list_call, loan_call, seen_loan, shown_outcome, signed_in, swap_call, unsuited_call,
}
import ./households
import ./loans
import ./main { play }
import ./requests
import ./waiting

with scenarios

// Kham has the only wheelchair, and Pim is waiting for one.
fn one_wheelchair(lent_on: Str = "2026-01-01") -> Book {
  book = book_with(1, names: ["Kham", "Pim"])
  book.lend("Kham", 1, on: lent_on)
  _ = book.ask("Pim")
  book
}

test "of three volunteers who lend the same item at once, one succeeds" {
  play(() => {
    simulate(only: [], () => {
      chair = add_item(signed_in("admin"), "WC-1")
      volunteers = ["ann", "bo", "cy"].map(name => invited(name).0)
      homes = volunteers.map(volunteer => add_household(volunteer, "Theirs"))
      replies = tasks.map_index(3, i => volunteers[i].post_call(loan_call(homes[i], chair)))
      expect replies.count(reply => reply.status() == 200) == 1
      expect replies.count(reply => reply.contains("no longer on the shelf")) == 2
    })
  })
}

test "requests that are made at once point to different loans" {
  play(() => {
    simulate(only: [], () => {
      book = one_wheelchair()
      lend_to(
        book.admin,
        add_household(book.malee, "Boonmee"),
        add_item(book.admin, "WK-1", :walker),
        on: "2026-02-01",
      )
      homes = ["Noi", "Dao", "Sawat"].map(name => add_household(book.malee, name))
      _ = tasks.map_index(3, i => add_request(book.malee, homes[i], :walker))

      // The three may have joined the line in any order.
      expect book.steps().map(step => Text(step.cut_text(": ").1 else never))
        == ["WC-1", "WK-1", "waits", "waits"]
    })
  })
}

test "of two different answers that are given at once, one is recorded" {
  play(() => {
    simulate(only: [], () => {
      book = one_wheelchair()
      seen = book.seen("Kham")
      replies = tasks.map_index(2, i => match i {
        0 => book.malee.post_call(Server.loans.record_need(seen))
        else => book.admin.post_call(Server.loans.record_return(seen))
      })

      expect replies.count(reply => reply.status() < 300) == 1
      expect book.diary("Kham").size == 2
      expect book.loans("Kham").is_empty() == (replies[1].status() < 300)
    })
  })
}

test "of two cancelings and a continuing need at once, one is recorded" {
  play(() => {
    simulate(only: [], () => {
      book = one_wheelchair()
      (seen, shown) = (book.seen("Kham"), book.outcome("Kham"))
      replies = tasks.map_index(3, i => match i {
        0 => book.malee.post_call(Server.loans.record_need(seen))
        else => book.admin.post_call(cancel_call(shown))
      })

      expect replies.count(reply => reply.status() < 300) == 1
      expect book.diary("Kham").size == 2
      expect book.loans("Kham").is_empty() == (replies[0].status() >= 300)
    })
  })
}

test "a household that asks again while its loan is being canceled has just its first place" {
  play(() => {
    simulate(only: [], () => {
      (admin, (ann, _)) = (signed_in("admin"), invited("ann"))
      som = add_household(ann, "Som")
      line = [add_request(ann, som), add_request(ann, add_household(ann, "Dam"))]
      lend_to(ann, som, add_item(admin, "WC-1"))
      shown = shown_outcome(admin, som)
      _ = tasks.map_index(2, i => match i {
        0 => ann.post_call(Server.requests.add(som, :wheelchair))
        else => admin.post_call(cancel_call(shown))
      })

      expect ann.send(Server.waiting.requests()).map(request => request.id) == line
    })
  })
}

test "of two changes to a list and a hand-over at once, one is recorded" {
  play(() => {
    simulate(only: [], () => {
      book = book_with(2)
      pim = book.ask("Pim")
      replies = tasks.map_index(3, i => match i {
        0 => book.malee.post_call(list_call(pim, [], book.ids([1])))
        1 => book.admin.post_call(list_call(pim, [], book.ids([1, 2])))
        else => book.malee.post_call(loan_call(book.home("Pim"), book.chair(1)))
      })

      expect replies.count(reply => reply.status() < 300) == 1
      winner = replies.find_where(reply => reply.status() < 300) else never
      expect book.line().map(request => request.ruled_out.size) == [[1], [2], []][winner]
    })
  })
}

test "two loans that are each in turn, but not both, never leave a third household without" {
  play(() => {
    simulate(only: [], () => {
      book = book_with(3)
      _ = (book.ask("Pim"), book.ask("Noi"), book.ask("Dao", [3]))
      homes = [book.home("Pim"), book.home("Noi")]
      replies =
        tasks.map_index(2, i => book.malee.post_call(loan_call(homes[i], book.chair(i + 1))))
      expect replies.count(reply => reply.status() < 300) == 1
      expect book.steps()[1] == "Dao: shelf"
    })
  })
}

test "of a canceling and a return that didn't suit at once, one brings the request back" {
  play(() => {
    simulate(only: [], () => {
      book = book_with(1)
      (line, pim) = ([book.ask("Pim"), book.ask("Noi")], book.home("Pim"))
      book.lend("Pim", 1)
      (seen, shown) = (seen_loan(book.malee, pim), shown_outcome(book.admin, pim))
      replies = tasks.map_index(2, i => match i {
        0 => book.malee.post_call(unsuited_call(seen))
        else => book.admin.post_call(cancel_call(shown))
      })

      expect replies.count(reply => reply.status() < 300) == 1
      expect book.line().map(request => request.id) == line
      expect book.first_list().is_empty() == (replies[1].status() < 300)
    })
  })
}

// Each item that isn't on the shelf, with whoever has it or else its condition.
fn off_the_shelf(admin: TestClient) -> List<Text> {
  admin.send(Server.equipment.list()).filter_map(item => match item.whereabouts {
    :on_shelf => none
    :set_aside => some("{item.details.label} {item.details.condition.name}")
    :lent(household, _) => some("{item.details.label} {household.own?.contact.name else never}")
  })
}

test "of two swaps and a return at once, one is recorded" {
  play(() => {
    simulate(only: [], () => {
      book = lent_to_kham(3)
      seen = book.seen("Kham")
      replies = tasks.map_index(3, i => match i {
        0 => book.malee.post_call(swap_call(seen, book.chair(2)))
        1 => book.admin.post_call(swap_call(seen, book.chair(3)))
        else => book.malee.post_call(Server.loans.record_return(seen))
      })

      expect replies.count(reply => reply.status() < 300) == 1
      winner = replies.find_where(reply => reply.status() < 300) else never
      expect off_the_shelf(book.admin).join(", ")
        == ["WC-1 in_repair, WC-2 Kham", "WC-1 in_repair, WC-3 Kham", ""][winner]
    })
  })
}

test "of a swap and a loan of the same item at once, one is recorded" {
  play(() => {
    simulate(only: [], () => {
      book = lent_to_kham(2)
      seen = book.seen("Kham")
      replies = tasks.map_index(2, i => match i {
        0 => book.malee.post_call(swap_call(seen, book.chair(2)))
        else => book.admin.post_call(loan_call(book.home("Pim"), book.chair(2)))
      })

      expect replies.count(reply => reply.contains("no longer on the shelf")) == 1
      winner = replies.find_where(reply => reply.status() < 300) else never
      expect off_the_shelf(book.admin).join(", ")
        == ["WC-1 in_repair, WC-2 Kham", "WC-1 Kham, WC-2 Pim"][winner]
    })
  })
}

test "a volunteer whose answer is overtaken is told what happened" with test_tabs {
  play(() => {
    book = one_wheelchair()
    tab = book.malee.open_tab("/")
    tab.click("Still needed")
    tab.set_network(:late_request(2s))
    tab.click("Record the need")
    book.admin.send(Server.loans.record_return(book.seen("Kham")))
    expect becomes_true(10s, () => tab.has_text(css("body"), "That item has already come back."))
  })
}

test "an answer still counts if the suggestion has moved meanwhile" with test_tabs {
  play(() => {
    book = one_wheelchair()
    tab = book.malee.open_tab("/")
    tab.click("Still needed")
    _ = add_item(book.admin, "WC-2")
    wait(20s)
    expect book.steps() == ["Pim: shelf"]
    tab.click("Record the need")
    expect book.loans("Kham")[0].days_left == 90
  })
}

test "an answer is recorded once, whatever the network does" with test_tabs {
  play(() => {
    book = one_wheelchair()
    tab = book.malee.open_tab("/")
    tab.click("Still needed")
    tab.set_network(each(:lost_request(1), :lost_reply(1), :repeat(5s)))
    tab.click("Record the need")
    wait(45s)
    expect book.diary("Kham").size == 2
    expect tab.is_visible("There's nobody for you to ask today.") and tab.count(css("dialog")) == 0
  })
}

test "a visit appears on an open screen when the guarantee ends, at midnight in Thailand"
    with test_tabs {
  play(() => {
    tab = one_wheelchair(lent_on: "2026-12-01").malee.open_tab("/")
    wait(7h + 55m)
    expect tab.count(css(".visit")) == 0
    wait(10m)
    expect tab.texts(css(".visit h3")) == ["Kham"]
  })
}

test "a volunteer can't answer for a household that has been given to another" {
  play(() => {
    book = one_wheelchair()
    (seen, (bo, bo_id)) = (book.seen("Kham"), invited("bo"))
    malee_id = book.malee.send(Server.households.page(book.home("Kham"))).volunteer_id
    _ = book.admin.send(
      Server.households.reassign(book.home("Kham"), calls.Edit.of(malee_id, bo_id))
    )
    expect book.malee.send(Server.loans.record_need(seen)) fails e and e.kind is :forbidden
    _ = bo.send(Server.loans.record_need(seen))
  })
}

test "a continuing need is saved once and lasts, even if the server crashes or its disk fails" {
  play(() => {
    book = one_wheelchair()
    (same_call, answer) = (
      book.malee.with_header("idempotency-key", "visit"),
      Server.loans.record_need(book.seen("Kham")),
    )
    _ = simulate(() => same_call.post_call(answer))
    _ = same_call.send(answer)
    kill()
    start([])
    expect book.diary("Kham").size == 2
    expect book.steps() == ["Pim: waits until 2027-05-30"]
  })
}

test "a swap is saved whole or not at all, and once, even if the server crashes or its disk fails" {
  play(() => {
    book = lent_to_kham(2)
    (kham, same_call) = (book.home("Kham"), book.malee.with_header("idempotency-key", "swap"))
    swap = swap_call(seen_loan(book.malee, kham), book.chair(2))
    was_confirmed = simulate(() => {
      same_call.send(swap) catch _ { return false }
      true
    })

    kill()
    start([])
    entry_count = book.malee.send(Server.diary.entries(kham)).size
    if was_confirmed { expect entry_count == 2 }
    expect off_the_shelf(book.admin).join(", ")
      == ["WC-1 Kham", "WC-1 in_repair, WC-2 Kham"][entry_count - 1]

    same_call.send(swap)
    expect book.malee.send(Server.diary.entries(kham)).size == 2
    expect off_the_shelf(book.admin) == ["WC-1 in_repair", "WC-2 Kham"]
  })
}
