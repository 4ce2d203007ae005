import test_tabs { css }
import server/scenarios { TestClient }
import ./helpers { add_household, invited, signed_in }
import ./main { play }
import ./people

with scenarios

test "a volunteer adds a household and corrects its details" with test_tabs {
  play(() => {
    tab = invited("ann").0.open_tab("/households")
    expect tab.is_visible("Add a household when it asks to borrow something.")
    tab.click("Add a household")
    tab.type("Name", "Grandmother Som")
    tab.type("Address", "12 Moo 4")
    tab.click("Save")
    expect tab.texts(css("h1")) == ["Grandmother Som"]

    tab.click("Edit details")
    tab.type("Phone", "081 234 5678")
    tab.click("Save")
    expect tab.texts(css(".contact li")) == ["12 Moo 4", "081 234 5678", "ann"]
    expect tab.attribute("081 234 5678", "href") == "tel:0812345678"
  })
}

test "a volunteer's list has their own households, and the coordinator's has everyone's"
    with test_tabs {
  play(() => {
    ((ann, _), (bo, _)) = (invited("ann"), invited("bo"))
    _ = (add_household(ann, "Som"), add_household(bo, "Dam"), add_household(ann, "Noi"))
    expect ann.open_tab("/households").texts(css(".row-link")) == ["Noi", "Som"]

    office = signed_in("admin").open_tab("/households")
    office.click("Add a household")
    office.type("Name", "Chai")
    office.type("Volunteer", "bo")
    office.click("Save")
    office.click("Households")
    expect office.texts(css(".row-link")) == ["Chai", "Dam", "Noi", "Som"]
    expect bo.open_tab("/households").texts(css(".row-link")) == ["Chai", "Dam"]
  })
}

test "a volunteer can't open, edit or add another's household" {
  play(() => {
    ((ann, ann_id), (bo, _)) = (invited("ann"), invited("bo"))
    (som, contact) = (add_household(ann, "Som"), Contact { name: "Som" })
    expect bo.send(Server.households.page(som)) fails e and e.kind is :forbidden
    expect bo.send(Server.households.update(som, Edit.of(contact, Contact {
      name: "Mine",
    }))) fails e and e.kind is :forbidden

    expect bo.send(Server.households.add(contact, ann_id)) fails e and e.kind is :forbidden
  })
}

test "a household isn't given to a volunteer who has left" {
  play(() => {
    ((_, ann_id), admin) = (invited("ann"), signed_in("admin"))
    admin.send(Server.people.set_disabled(ann_id, true))
    expect admin.send(
      Server.households.add(Contact { name: "Som" }, each(ann_id, "nobody"))
    ) fails e and e.message == "That volunteer has left. Choose another."
  })
}

test "a household that's given to another volunteer goes with its diary" with test_tabs {
  play(() => {
    ((ann, ann_id), (bo, bo_id)) = (invited("ann"), invited("bo"))
    som = add_household(ann, "Som")
    ann.send(Server.diary.add_note(som, "Her knee is better."))
    expect not ann.open_tab("/households/{som}").is_visible("Change volunteer")
    expect ann.send(Server.households.reassign(som, Edit.of(ann_id, bo_id))) fails e
      and e.kind is :forbidden

    office = signed_in("admin").open_tab("/households/{som}")
    office.click("Change volunteer")
    office.type("Volunteer", "bo")
    office.click("Save")
    expect bo.open_tab("/households/{som}").texts(css(".diary p"))
      == ["Now looked after by bo.", "Her knee is better."]
    expect ann.send(Server.diary.entries(som)) fails e and e.kind is :forbidden
  })
}
