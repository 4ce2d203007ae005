// Whole days in the life of a village, through the page. `village` is also for screenshots.
import test_tabs { BrowserTab, css, open_tab }
import server/scenarios { TestClient, becomes_true }
import ./helpers {
  add_household, add_item, add_request, invited, lend_to, seen_loan, sign_in_by_form, signed_in,
}
import ./loans
import ./main { play }

with scenarios, test_tabs

pub data Village { admin: TestClient, malee: TestClient, somchai: TestClient }

// On March 1, two households are waiting for a wheelchair, one for a walker and one for a bed.
pub fn village() -> Village {
  (admin, (malee, _), (somchai, _)) = (signed_in("admin"), invited("Malee"), invited("Somchai"))
  lend_to(
    malee,
    add_household(malee, "Yai Kham", house: 12),
    add_item(admin, "WC-1", :wheelchair, "Given by the temple"),
    on: "2025-08-14",
  )
  lend_to(
    somchai,
    add_household(somchai, "Ta Boonmee", house: 47),
    add_item(admin, "WC-2", :wheelchair, "Wide seat"),
    on: "2026-06-02",
  )
  noi = add_household(malee, "Pa Noi", house: 8)
  lend_to(malee, noi, add_item(admin, "WC-3", :wheelchair, "Blue, folds flat"), on: "2027-01-20")
  malee.send(
    Server.loans.record_offer(
      seen_loan(malee, noi),
      "The cast is off, and she walks to the market.",
    )
  )
  lend_to(malee, noi, add_item(admin, "WK-1", :walker, "With wheels"), on: "2027-02-10")
  lend_to(
    somchai,
    add_household(somchai, "Lung Daeng", house: 63),
    add_item(admin, "BED-1", :bed, "Hand crank"),
    on: "2026-12-20",
  )
  _ = add_item(admin, "WK-2", :walker, "Aluminum")

  _ = add_request(
    somchai,
    add_household(somchai, "Yai Thongdee", house: 21),
    :wheelchair,
    "Home from hospital after a stroke.",
  )
  pranee = add_household(malee, "Mae Pranee", house: 35)
  _ = add_request(malee, pranee, :wheelchair, "For her father, who goes to dialysis twice a week.")
  _ = add_request(malee, pranee, :bed, "He can't get up from the mat any more.")
  _ = add_request(
    malee,
    add_household(malee, "Ta Sawat", house: 5),
    :walker,
    "He fell by the well.",
  )
  Village { admin, malee, somchai }
}

test "each person's first screen has their own visits, and the village's figures" {
  play(() => {
    Village { admin, malee, somchai } = village()
    tab = malee.open_tab("/")
    expect tab.texts(css(".summary")) == ["2 visits to make, and 1 item to hand over."]
    expect tab.texts(css(".stock dd")) == ["3", "0", "2", "1", "1", "1", "1", "0", "1"]
    expect tab.texts(css("#ready h3")) == ["Ta Sawat"]
    expect tab.texts(css(".visit h3")) == ["Pa Noi", "Yai Kham"]
    expect tab.texts(css(".why")) == [
      "They said on Mar 1, 2027 that they could spare it. Someone asked for one today.",
      "They've had it since Aug 14, 2025, and their guarantee ended on Nov 12, 2025. Someone asked for one today.",
    ]

    other = somchai.open_tab("/")
    expect other.texts(css(".summary")) == ["No visits to make, and nothing to hand over."]
    expect other.is_visible("There's nobody for you to ask today.")
    expect admin.open_tab("/").texts(css(".visit h3")) == ["Pa Noi", "Yai Kham"]
  })
}

test "a continuing need moves the question on, and a return goes to whoever waited longest" {
  play(() => {
    Village { malee, somchai, .. } = village()
    (hers, his) = (malee.open_tab("/"), somchai.open_tab("/"))
    hers.click(css(".visit:last-child button", text: "Still needed"))
    hers.click("Record the need")
    expect hers.texts(css(".visit h3")) == ["Pa Noi"]
    expect becomes_true(15s, () => his.texts(css(".visit h3")) == ["Ta Boonmee"])

    his.click("It came back")
    his.click("Record the return")
    expect his.texts(css("#ready h3")) == ["Yai Thongdee"] and his.count(css(".visit")) == 0
    his.click("Hand it over")
    his.click("Record the loan")
    expect his.texts(css(".stock dd"))[..3] == ["3", "0", "1"]
    expect malee.open_tab("/").texts(css(".visit h3")) == ["Pa Noi"]
  })
}

test "README.md's example runs as it's written, with either answer" {
  play(() => {
    tab = open_tab("/")
    sign_in_by_form(tab, "admin", "a-password")
    tab.click("Equipment")
    tab.click("Add a wheelchair")
    tab.type("Label", "WC-1")
    tab.click("Save")

    add_by_form(tab, "Kham")
    tab.click("Lend an item")
    tab.type("Lent on", "2026-01-25")
    tab.click("Record the loan")
    expect tab.is_visible("Guarantee ended on Apr 25, 2026")

    add_by_form(tab, "Pim")
    tab.click("Add to the waiting list")
    tab.click("Wheelchair")
    tab.click("Add to the list")

    tab.click("Today")
    expect tab.texts(css("#visits h2, #visits h3")) == ["Whom to ask", "Kham"]
    if each(true, false) {
      tab.click("It came back")
      tab.click("Record the return")
      expect tab.texts(css("#ready h2, #ready h3")) == ["Ready to hand over", "Pim"]
    } else {
      tab.click("Still needed")
      tab.click("Record the need")
      tab.click("Waiting")
      expect tab.has_text(css(".step"), "a guarantee that ends on May 30, 2027")
    }
  })
}

fn add_by_form(tab: BrowserTab, name: Str) {
  tab.click("Households")
  tab.click("Add a household")
  tab.type("Name", name)
  tab.click("Save")
}

test "a new book tells the coordinator how to start" {
  play(() => {
    tab = signed_in("admin").open_tab("/")
    expect tab.is_visible("Starting the book") and tab.texts(css(".stock dd")).all(it => it == "0")
    expect not village().admin.open_tab("/").is_visible("Starting the book")
  })
}

test "the order of asking has every loan, and says why it stands where it does" {
  play(() => {
    tab = village().malee.open_tab("/waiting")
    expect tab.texts(css("#wheelchair .order li > div")) == [
      "Pa Noi WC-3 · Lent on Jan 20, 2027",
      "Yai Kham WC-1 · Lent on Aug 14, 2025",
      "One of Somchai’s households WC-2 · Lent on Jun 2, 2026",
    ]

    expect tab.texts(css(".order .badge")) == [
      "Spare",
      "May be asked",
      "May be asked",
      "Not until after Apr 11, 2027",
      "Not until after Apr 19, 2027",
    ]
  })
}

test "the list of households says what each has and wants, and a page says what to ask about" {
  play(() => {
    tab = village().malee.open_tab("/households")
    expect tab.texts(css(".row-link")) == ["Mae Pranee", "Pa Noi", "Ta Sawat", "Yai Kham"]
    expect tab.texts(css("td:nth-child(4) .kind-chip")) == ["Wheelchair", "Walker", "Wheelchair"]
    expect tab.texts(css("td:nth-child(5) .kind-chip")) == ["Wheelchair", "Folding bed", "Walker"]
    tab.type("Search", "noi")
    expect tab.texts(css(".row-link")) == ["Pa Noi"]
    tab.click("Pa Noi")
    expect tab.texts(css(".loan:has(.badge) h3")) == ["Wheelchair WC-3"]
  })
}

test "every screen fits a phone" {
  play(() => {
    tab = village().admin.open_tab("/households")
    tab.resize(340, 700)
    for link in [
      "Pa Noi", "Today", "Waiting", "Households", "Equipment", "Volunteers", "Your account",
    ] {
      tab.click(link)
      expect not tab.overflows_horizontally(css("html"))
    }
  })
}

test "the top bar holds the coordinator's whole name, on any screen that's wider than a phone" {
  play(() => {
    tab = signed_in("admin").open_tab("/")
    for width in [769, 900, 1_100, 1_200, 1_400] {
      tab.resize(width, 700)
      bar = tab.bounding_box(css(".shell > header"))
      for part in [".brand", "nav", ".me .wide-only"] {
        box = tab.bounding_box(css(part))
        expect box.y >= bar.y and box.y + box.height <= bar.y + bar.height - 8.0  // above the band
        expect box.x + box.width <= bar.width
      }
    }
  })
}

test "the page can be read in Thai, with Buddhist years" {
  play(() => {
    tab = village().malee.open_tab("/")
    tab.click("ไทย")
    expect tab.texts(css(".summary")) == ["ต้องไปถาม 2 รายการ และมีอุปกรณ์รอส่งมอบ 1 ชิ้น"]
    expect tab.texts(css(".why"))[1].contains(" 2568 ")
    tab.click("English")
    expect tab.is_visible("Hello, Malee")
  })
}
