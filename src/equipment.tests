import test_tabs { css }
import server/scenarios { TestClient, anonymous }
import ./helpers { add_household, add_item, add_request, invited, lend_to, relabel, signed_in }
import ./main { play }

with scenarios

test "the coordinator adds equipment, which is listed by kind and label" with test_tabs {
  play(() => {
    tab = signed_in("admin").open_tab("/equipment")
    expect tab.count(css(".empty")) == 3
    for (button, label) in [
      ("Add a wheelchair", "WC-10"),
      ("Add a walker", "WK-1"),
      ("Add a wheelchair", "WC-2"),
    ] {
      tab.click(button)
      tab.type("Label", label)
      tab.click("Save")
    }

    expect tab.texts(css("#wheelchair .item h3")) == ["WC-2", "WC-10"]
    expect tab.texts(css("#walker .item h3")) == ["WK-1"]

    tab.click("Add a folding bed")
    tab.type("Label", " wk-1")
    tab.click("Save")
    expect tab.is_visible("Another item already has that label.")
  })
}

test "a volunteer sees the equipment but can't add to it, and a visitor can't see it"
    with test_tabs {
  play(() => {
    adding = Server.equipment.add(:walker, ItemDetails { label: "WK-1", note: "" })
    (ann, _) = invited("ann")
    expect ann.send(adding) fails e and e.kind is :forbidden
    _ = signed_in("admin").send(adding)

    tab = ann.open_tab("/equipment")
    expect tab.is_visible("WK-1") and not tab.is_visible("Add a walker")
    expect anonymous().send(Server.equipment.list()) fails e and e.kind is :signed_out
  })
}

test "an item that comes back broken isn't lent until the coordinator says it's mended"
    with test_tabs {
  play(() => {
    (admin, (ann, _)) = (signed_in("admin"), invited("ann"))
    (chair, som, dam) =
      (add_item(admin, "WC-1"), add_household(ann, "Som"), add_household(ann, "Dam"))
    lend_to(ann, som, chair)
    _ = add_request(ann, dam)
    tab = ann.open_tab("/households/{som}")
    tab.click("It came back")
    tab.click("It needs repair before it's lent again")
    tab.click("Record the return")
    tab.click("Today")
    expect tab.texts(css(".stock dd"))[..3] == ["0", "0", "1"]
      and not tab.is_visible("Hand it over")
    expect lend_to(ann, dam, chair) fails e and e.message == "That item is no longer on the shelf."

    office = admin.open_tab("/equipment")
    expect office.texts(css(".item .badge")) == ["Needs repair"]
    office.click("Edit WC-1")
    office.type("Condition", "Fit to lend")
    office.click("Save")
    tab.reload()
    expect tab.is_visible("Hand it over")
  })
}

test "an item that's lent can be relabeled but not retired, and only by the coordinator" {
  play(() => {
    (admin, (ann, _)) = (signed_in("admin"), invited("ann"))
    (chair, was) = (add_item(admin, "WC-1"), ItemDetails { label: "WC-1", note: "" })
    lend_to(ann, add_household(ann, "Som"), chair)
    retiring =
      Server.equipment.update(chair, Edit.of(was, ItemDetails { ..was, condition: :retired }))
    expect admin.send(retiring) fails e and e.message.contains("Record its return first.")

    relabeling = Server.equipment.update(chair, Edit.of(was, ItemDetails { ..was, label: "wc-1" }))
    expect ann.send(relabeling) fails e and e.kind is :forbidden
    expect admin.send(relabeling).label == "wc-1"
  })
}

// ## Labels that only differ in characters that don't show

const label_is_taken = "Another item already has that label."

test "a label isn't made different by a zero-width space or a soft hyphen, but is by a Thai mark" {
  play(() => {
    admin = signed_in("admin")
    [_, second, _] = ["WC-1", "WC-2", "รถเข็น1"].map(label => add_item(admin, label)) else never
    for label in ["wc-1\u{200B}", "รถ\u{200B}เข็น1"] {
      expect add_item(admin, label) fails e and e.message == label_is_taken
    }

    expect relabel(admin, second, "WC\u{AD}-1") fails e and e.message == label_is_taken
    _ = add_item(admin, "รถเขน1")
  })
}

type Letter = Int where 0 <= it <= 9
type Hidden = Int where 0 <= it <= 7

const letters: List<Text> = ["W", "c", "-", "1", " ", "ร", "เ", "\u{E47}", "e", "\u{301}"]

const hidden: List<Text> = [
  "\u{AD}",
  "\u{200B}",
  "\u{200C}",
  "\u{200D}",
  "\u{200E}",
  "\u{200F}",
  "\u{2060}",
  "\u{FEFF}",
]

// Each part is a letter, and a character that doesn't show to go before or after it.
fn spelled(parts: [(Letter, Hidden?, Bool)]) -> Text {
  parts
    .map(((letter, extra, is_before)) => {
      unseen = extra.map(it => hidden[it]) else ""
      if is_before { "{unseen}{letters[letter]}" } else { "{letters[letter]}{unseen}" }
    })
    .join("")
}

test "however two labels hide such characters, the second is refused if they read the same" (
  drawn: [(Letter, Hidden?, Bool, Hidden?, Bool); 5],
  is_renamed: Bool,
) {
  first = spelled(drawn.map(it => (it.0, it.1, it.2)))
  second = spelled(drawn.map(it => (it.0, it.3, it.4)))
  play(() => {
    admin = signed_in("admin")
    other = add_item(admin, "Other")
    _ = add_item(admin, "{first}x")
    for (label, is_taken) in [("{second}X", true), ("{second}y", false)] {
      refusal: Text? = {
        if is_renamed { relabel(admin, other, label) } else { _ = add_item(admin, label, :bed) }
        none
      } catch e {
        e.message
      }

      expect refusal == if is_taken { some(label_is_taken) } else { none }
    }
  })
}

test "of a pair that an earlier release saved, each can be edited, but not made the other's twin" {
  var db = State {}
  labels: List<Label> = ["WC-1", "WC-1\u{200B}"]
  for i, label in labels {
    db.items.insert("{i}", Item { kind: :wheelchair, label, note: "" })
  }

  (i, condition) = (each(0, 1), Condition.all[each(0..3)])
  for label in [labels[i], labels[i].lower_ascii(), "WC-9"] {
    edited = checked_item(db, "{i}", :wheelchair, ItemDetails { label, note: "Blue", condition })
    expect edited == Item { kind: :wheelchair, label, note: "Blue", condition }
  }

  twin = ItemDetails { label: labels[1 - i], note: "" }
  expect checked_item(db, each("{i}", "new"), :wheelchair, twin) fails e
    and e.message == label_is_taken
}
