import test_tabs { css }
import server/scenarios { TestClient, anonymous }
import ./account { signed_in }
import ./main { play }
import ./people { invited }

with scenarios

// Has the coordinator add an item, and returns its id.
pub fn add_item(admin: TestClient, label: Str, kind: Kind = :wheelchair) -> Text {
  admin.send(Server.equipment.add(kind, ItemDetails { label, note: "" }))
}

test "the coordinator adds equipment, which is listed by kind and label" with test_tabs {
  play(() => {
    tab = signed_in("admin").open_tab("/equipment")
    expect tab.count(css(".empty")) == 3
    for (button, label) in [
      ("Add a wheelchair", "WC-10"),
      ("Add a walker", "WK-1"),
      ("Add a wheelchair", "WC-2"),
    ] {
      tab.click(button)
      tab.type("Label", label)
      tab.click("Save")
    }

    expect tab.texts(css("#wheelchair .item h3")) == ["WC-2", "WC-10"]
    expect tab.texts(css("#walker .item h3")) == ["WK-1"]

    tab.click("Add a folding bed")
    tab.type("Label", " wk-1")
    tab.click("Save")
    expect tab.is_visible("Another item already has that label.")
  })
}

test "a volunteer sees the equipment but can't add to it, and a visitor can't see it"
    with test_tabs {
  play(() => {
    adding = Server.equipment.add(:walker, ItemDetails { label: "WK-1", note: "" })
    (ann, _) = invited("ann")
    expect ann.send(adding) fails e and e.kind is :forbidden
    _ = signed_in("admin").send(adding)

    tab = ann.open_tab("/equipment")
    expect tab.is_visible("WK-1") and not tab.is_visible("Add a walker")
    expect anonymous().send(Server.equipment.list()) fails e and e.kind is :signed_out
  })
}
