// Signal often drops on a visit, after the screen has loaded.
import test_tabs { BrowserTab, css }
import server/scenarios { becomes_true, wait }
import ./diary
import ./helpers { book_with, lent_to_kham }
import ./main { play }

with scenarios, test_tabs

test "a dialog that needs the shelf says that it's waiting, closes, and fills in with the signal" {
  set_time_limit(2m)
  play(() => {
    book = book_with(3)
    book.lend("Kham", 1)
    _ = book.ask("Pim")
    button = each("Hand it over", "Lend an item", "Swap it")
    delay = each(0s, 45s)  // The page gives up on a call after 30 seconds.
    home = book.home(if button == "Hand it over" { "Pim" } else { "Kham" })
    tab = book.malee.open_tab(if button == "Hand it over" { "/" } else { "/households/{home}" })

    // A phone may not know that its signal has gone, and then isn't told when it's back.
    if each(true, false) {
      tab.set_network(:offline)
    } else {
      tab.set_network(:lost_request(1_000), only: "/_calls/")
    }

    tab.click(button)
    wait(delay)
    expect tab.has_text(css("dialog"), "Waiting")
    tab.click("Close")
    expect tab.count(css("dialog")) == 0

    tab.click(button)
    wait(delay)
    expect tab.has_text(css("dialog"), "Waiting")
    tab.set_network(:ok)
    expect becomes_true(
      15s,
      () => tab.texts(css("option")) == ["Wheelchair WC-2", "Wheelchair WC-3"],
    )
    expect not tab.has_text(css("dialog"), "Waiting")
    expect book.malee.send(Server.diary.entries(home)).size == 1
  })
}

test "with no signal, the swap's dialog says in Thai that it's waiting, and can be closed" {
  play(() => {
    book = lent_to_kham(2)
    tab = book.malee.open_tab("/households/{book.home("Kham")}")
    tab.click("ไทย")
    tab.set_network(:offline)
    tab.click("เปลี่ยนชิ้นใหม่")
    expect tab.texts(css("dialog p")) == ["กำลังรอรายการอุปกรณ์ที่ว่าง รายการจะแสดงขึ้นเองเมื่อมีสัญญาณ"]
    tab.click(css("dialog button", text: "ปิด"))
    expect tab.count(css("dialog")) == 0
  })
}

// Goes through the screen with the Tab key and presses each button, so it finds dialogs by itself.
// Returns their titles.
fn open_and_close_each_dialog(tab: BrowserTab) -> List<Text> {
  var titles = List<Text>()
  for _ in 0..tab.count(css("a, button, summary, input, select, textarea")) + 3 {
    tab.press("tab")
    if tab.count(css("main button:focus, main summary:focus")) == 0 { continue }
    tab.press("enter")
    title = tab.texts(css("dialog h2")).first() else continue
    ways_out =
      tab.texts(css("dialog button")).filter(it => it is "Cancel" | "Close" | "Keep the loan")
    expect (title, ways_out.size) == (title, 1)
    tab.click(css("dialog button", text: ways_out[0]))
    expect tab.count(css("dialog")) == 0
    titles.push(title)
  }

  titles
}

test "every dialog that a button opens with no signal has a button that closes it" {
  play(() => {
    book = book_with(3)
    book.lend("Kham", 1, on: "2026-01-25")
    _ = (book.ask("Kham"), book.ask("Pim", [2, 3]))
    (address, dialog_count): (Text, Int) = each(
      ("/", 4),
      ("/waiting", 6),
      ("/households", 1),
      ("/households/{book.home("Kham")}", 12),
      ("/equipment", 9),
      ("/people", 1),
    )

    tab = book.admin.open_tab(address)
    wait(5s)
    tab.set_network(:offline)
    expect open_and_close_each_dialog(tab).size >= dialog_count
  })
}
