// Signal often drops on a visit, after the screen has loaded.
import test_tabs { css }
import server/scenarios { becomes_true, wait }
import ./diary
import ./main { play }
import ./suiting { book_with }

with scenarios, test_tabs

test "a dialog that needs the shelf says that it's waiting, closes, and fills in with the signal" {
  play(() => {
    book = book_with(3)
    book.lend("Kham", 1)
    _ = book.ask("Pim")
    button = each("Hand it over", "Lend an item", "Swap it")
    home = book.home(if button == "Hand it over" { "Pim" } else { "Kham" })
    tab = book.malee.open_tab(if button == "Hand it over" { "/" } else { "/households/{home}" })
    tab.set_network(:offline)
    tab.click(button)
    wait(each(0s, 5m))
    expect tab.has_text(css("dialog"), "Waiting")
    tab.click("Close")
    expect tab.count(css("dialog")) == 0

    tab.click(button)
    wait(each(0s, 5m))
    expect tab.has_text(css("dialog"), "Waiting")
    tab.set_network(:ok)
    expect becomes_true(
      15s,
      () => tab.texts(css("option")) == ["Wheelchair WC-2", "Wheelchair WC-3"],
    )
    expect not tab.has_text(css("dialog"), "Waiting")
    expect book.malee.send(Server.diary.entries(home)).size == 1
  })
}
