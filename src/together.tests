// What happens between people: screens that are behind, races, lost replies, midnight and crashes.
import calls
import tasks
import test_tabs { css }
import server/scenarios { TestClient, becomes_true, kill, start, wait }
import ./diary
import ./equipment
import ./helpers { add_household, add_item, add_request, book_with, cancel_call, invited, lend_to, lent_to_kham, list_call, loan_call, seen_loan, shown_outcome, signed_in, swap_call, unsuited_call }
import ./households
import ./loans
import ./main { play }
import ./requests
import ./waiting

with scenarios

data Scene { admin: TestClient, ann: TestClient, som: Text }

// Ann looks after Som, who has the only wheelchair, and someone else is waiting for one.
fn one_wheelchair(lent_on: Str = "2026-01-01") -> Scene {
  (admin, (ann, _)) = (signed_in("admin"), invited("ann"))
  som = add_household(ann, "Som")
  lend_to(ann, som, add_item(admin, "WC-1"), on: lent_on)
  _ = add_request(admin, add_household(admin, "Dam"))
  Scene { admin, ann, som }
}

// The label of the item that each request points to, if any.
fn asked_about(volunteer: TestClient) -> List<Text> {
  volunteer.send(Server.waiting.requests()).filter_map(request => {
    if request.step is :ask(borrowing) { borrowing.loan.thing.label } else { none }
  })
}

test "of three volunteers who lend the same item at once, one succeeds" {
  play(() => {
    simulate(only: [], () => {
      chair = add_item(signed_in("admin"), "WC-1")
      volunteers = ["ann", "bo", "cy"].map(name => invited(name).0)
      homes = volunteers.map(volunteer => add_household(volunteer, "Theirs"))
      replies = tasks.map_index(3, i => volunteers[i].post_call(loan_call(homes[i], chair)))
      expect replies.count(reply => reply.status() == 200) == 1
      expect replies.count(reply => reply.contains("no longer on the shelf")) == 2
    })
  })
}

test "requests that are made at once point to different loans" {
  play(() => {
    simulate(only: [], () => {
      Scene { admin, ann, .. } = one_wheelchair()
      lend_to(
        admin,
        add_household(admin, "Noi"),
        add_item(admin, "WK-1", :walker),
        on: "2026-02-01",
      )
      homes = ["A", "B", "C"].map(name => add_household(ann, name))
      _ = tasks.map_index(3, i => add_request(ann, homes[i], :walker))
      expect asked_about(admin) == ["WC-1", "WK-1"]
    })
  })
}

test "of two different answers that are given at once, one is recorded" {
  play(() => {
    simulate(only: [], () => {
      Scene { admin, ann, som } = one_wheelchair()
      seen = seen_loan(ann, som)
      replies = tasks.map_index(2, i => match i {
        0 => ann.post_call(Server.loans.record_need(seen))
        else => admin.post_call(Server.loans.record_return(seen))
      })

      expect replies.count(reply => reply.status() < 300) == 1
      expect ann.send(Server.diary.entries(som)).size == 2
      expect ann.send(Server.loans.of_household(som)).is_empty() == (replies[1].status() < 300)
    })
  })
}

test "of two cancelings and a continuing need at once, one is recorded" {
  play(() => {
    simulate(only: [], () => {
      Scene { admin, ann, som } = one_wheelchair()
      (seen, shown) = (seen_loan(ann, som), shown_outcome(admin, som))
      replies = tasks.map_index(3, i => match i {
        0 => ann.post_call(Server.loans.record_need(seen))
        else => admin.post_call(cancel_call(shown))
      })

      expect replies.count(reply => reply.status() < 300) == 1
      expect ann.send(Server.diary.entries(som)).size == 2
      expect ann.send(Server.loans.of_household(som)).is_empty() == (replies[0].status() >= 300)
    })
  })
}

test "a household that asks again while its loan is being canceled has just its first place" {
  play(() => {
    simulate(only: [], () => {
      (admin, (ann, _)) = (signed_in("admin"), invited("ann"))
      som = add_household(ann, "Som")
      line = [add_request(ann, som), add_request(ann, add_household(ann, "Dam"))]
      lend_to(ann, som, add_item(admin, "WC-1"))
      shown = shown_outcome(admin, som)
      _ = tasks.map_index(2, i => match i {
        0 => ann.post_call(Server.requests.add(som, :wheelchair))
        else => admin.post_call(cancel_call(shown))
      })

      expect ann.send(Server.waiting.requests()).map(request => request.id) == line
    })
  })
}

test "of two changes to a list and a hand-over at once, one is recorded" {
  play(() => {
    simulate(only: [], () => {
      book = book_with(2)
      pim = book.ask("Pim")
      replies = tasks.map_index(3, i => match i {
        0 => book.malee.post_call(list_call(pim, [], book.ids([1])))
        1 => book.admin.post_call(list_call(pim, [], book.ids([1, 2])))
        else => book.malee.post_call(loan_call(book.home("Pim"), book.chair(1)))
      })

      expect replies.count(reply => reply.status() < 300) == 1
      winner = replies.find_where(reply => reply.status() < 300) else never
      expect book.line().map(request => request.ruled_out.size) == [[1], [2], []][winner]
    })
  })
}

test "two loans that are each in turn, but not both, never leave a third household without" {
  play(() => {
    simulate(only: [], () => {
      book = book_with(3)
      _ = (book.ask("Pim"), book.ask("Noi"), book.ask("Dao", [3]))
      homes = [book.home("Pim"), book.home("Noi")]
      replies =
        tasks.map_index(2, i => book.malee.post_call(loan_call(homes[i], book.chair(i + 1))))
      expect replies.count(reply => reply.status() < 300) == 1
      expect book.steps()[1] == "Dao: shelf"
    })
  })
}

test "of a canceling and a return that didn't suit at once, one brings the request back" {
  play(() => {
    simulate(only: [], () => {
      book = book_with(1)
      (line, pim) = ([book.ask("Pim"), book.ask("Noi")], book.home("Pim"))
      book.lend("Pim", 1)
      (seen, shown) = (seen_loan(book.malee, pim), shown_outcome(book.admin, pim))
      replies = tasks.map_index(2, i => match i {
        0 => book.malee.post_call(unsuited_call(seen))
        else => book.admin.post_call(cancel_call(shown))
      })

      expect replies.count(reply => reply.status() < 300) == 1
      expect book.line().map(request => request.id) == line
      expect book.first_list().is_empty() == (replies[1].status() < 300)
    })
  })
}

// Each item that isn't on the shelf, with whoever has it or else its condition.
fn off_the_shelf(admin: TestClient) -> List<Text> {
  admin.send(Server.equipment.list()).filter_map(item => match item.whereabouts {
    :on_shelf => none
    :set_aside => some("{item.details.label} {item.details.condition.name}")
    :lent(household, _) => some("{item.details.label} {household.own?.contact.name else never}")
  })
}

test "of two swaps and a return at once, one is recorded" {
  play(() => {
    simulate(only: [], () => {
      book = lent_to_kham(3)
      seen = book.seen("Kham")
      replies = tasks.map_index(3, i => match i {
        0 => book.malee.post_call(swap_call(seen, book.chair(2)))
        1 => book.admin.post_call(swap_call(seen, book.chair(3)))
        else => book.malee.post_call(Server.loans.record_return(seen))
      })

      expect replies.count(reply => reply.status() < 300) == 1
      winner = replies.find_where(reply => reply.status() < 300) else never
      expect off_the_shelf(book.admin).join(", ")
        == ["WC-1 in_repair, WC-2 Kham", "WC-1 in_repair, WC-3 Kham", ""][winner]
    })
  })
}

test "of a swap and a loan of the same item at once, one is recorded" {
  play(() => {
    simulate(only: [], () => {
      book = lent_to_kham(2)
      seen = book.seen("Kham")
      replies = tasks.map_index(2, i => match i {
        0 => book.malee.post_call(swap_call(seen, book.chair(2)))
        else => book.admin.post_call(loan_call(book.home("Pim"), book.chair(2)))
      })

      expect replies.count(reply => reply.contains("no longer on the shelf")) == 1
      winner = replies.find_where(reply => reply.status() < 300) else never
      expect off_the_shelf(book.admin).join(", ")
        == ["WC-1 in_repair, WC-2 Kham", "WC-1 Kham, WC-2 Pim"][winner]
    })
  })
}

test "a volunteer whose answer is overtaken is told what happened" with test_tabs {
  play(() => {
    Scene { admin, ann, som } = one_wheelchair()
    tab = ann.open_tab("/")
    tab.click("Still needed")
    tab.set_network(:late_request(2s))
    tab.click("Record the need")
    admin.send(Server.loans.record_return(seen_loan(admin, som)))
    expect becomes_true(10s, () => tab.has_text(css("body"), "That item has already come back."))
  })
}

test "an answer still counts if the suggestion has moved meanwhile" with test_tabs {
  play(() => {
    Scene { admin, ann, som } = one_wheelchair()
    tab = ann.open_tab("/")
    tab.click("Still needed")
    _ = add_item(admin, "WC-2")
    wait(20s)
    expect asked_about(admin).is_empty()
    tab.click("Record the need")
    expect ann.send(Server.loans.of_household(som))[0].days_left == 90
  })
}

test "an answer is recorded once, whatever the network does" with test_tabs {
  play(() => {
    Scene { ann, som, .. } = one_wheelchair()
    tab = ann.open_tab("/")
    tab.click("Still needed")
    tab.set_network(each(:lost_request(1), :lost_reply(1), :repeat(5s)))
    tab.click("Record the need")
    wait(45s)
    expect ann.send(Server.diary.entries(som)).size == 2
    expect tab.is_visible("There's nobody for you to ask today.") and tab.count(css("dialog")) == 0
  })
}

test "a visit appears on an open screen when the guarantee ends, at midnight in Thailand"
    with test_tabs {
  play(() => {
    tab = one_wheelchair(lent_on: "2026-12-01").ann.open_tab("/")
    wait(7h + 55m)
    expect tab.count(css(".visit")) == 0
    wait(10m)
    expect tab.texts(css(".visit h3")) == ["Som"]
  })
}

test "a volunteer can't answer for a household that has been given to another" {
  play(() => {
    Scene { admin, ann, som } = one_wheelchair()
    (seen, (bo, bo_id)) = (seen_loan(ann, som), invited("bo"))
    ann_id = ann.send(Server.households.page(som)).volunteer_id
    _ = admin.send(Server.households.reassign(som, calls.Edit.of(ann_id, bo_id)))
    expect ann.send(Server.loans.record_need(seen)) fails e and e.kind is :forbidden
    _ = bo.send(Server.loans.record_need(seen))
  })
}

test "a continuing need is saved once and lasts, even if the server crashes or its disk fails" {
  play(() => {
    Scene { admin, ann, som } = one_wheelchair()
    (same_call, answer) =
      (ann.with_header("idempotency-key", "visit"), Server.loans.record_need(seen_loan(ann, som)))
    _ = simulate(() => same_call.post_call(answer))
    _ = same_call.send(answer)
    kill()
    start([])
    expect ann.send(Server.diary.entries(som)).size == 2
    expect asked_about(admin).is_empty()
  })
}

test "a swap is saved whole or not at all, and once, even if the server crashes or its disk fails" {
  play(() => {
    book = lent_to_kham(2)
    (kham, same_call) = (book.home("Kham"), book.malee.with_header("idempotency-key", "swap"))
    swap = swap_call(seen_loan(book.malee, kham), book.chair(2))
    was_confirmed = simulate(() => {
      same_call.send(swap) catch _ { return false }
      true
    })

    kill()
    start([])
    entry_count = book.malee.send(Server.diary.entries(kham)).size
    if was_confirmed { expect entry_count == 2 }
    expect off_the_shelf(book.admin).join(", ")
      == ["WC-1 Kham", "WC-1 in_repair, WC-2 Kham"][entry_count - 1]

    same_call.send(swap)
    expect book.malee.send(Server.diary.entries(kham)).size == 2
    expect off_the_shelf(book.admin) == ["WC-1 in_repair", "WC-2 Kham"]
  })
}
