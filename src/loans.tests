import test_tabs { css }
import server/scenarios { TestClient }
import ./account { signed_in }
import ./equipment { add_item }
import ./households { add_household }
import ./lending { lend_to }
import ./main { play }
import ./people { invited }

with scenarios

// The household's first loan, as a screen that's opened now would have it.
pub fn seen_loan(volunteer: TestClient, household_id: Str) -> Seen<Version> {
  Seen.of(volunteer.send(Server.loans.of_household(household_id))[0].version)
}

test "a return is recorded once, by the loan's volunteer, and frees the item" {
  play(() => {
    (admin, (ann, _), (bo, _)) = (signed_in("admin"), invited("ann"), invited("bo"))
    (chair, som) = (add_item(admin, "WC-1"), add_household(ann, "Som"))
    lend_to(ann, som, chair)
    returning = Server.loans.record_return(seen_loan(ann, som))
    expect bo.send(returning) fails e and e.kind is :forbidden
    ann.send(returning)
    expect admin.send(returning) fails e and e.message == "That item has already come back."
    expect ann.send(Server.loans.of_household(som)).is_empty()
    lend_to(bo, add_household(bo, "Dam"), chair)
  })
}

test "a household gives an item back without being asked" with test_tabs {
  play(() => {
    admin = signed_in("admin")
    som = add_household(admin, "Som")
    lend_to(admin, som, add_item(admin, "WC-1"))
    tab = admin.open_tab("/households/{som}")
    tab.click("It came back")
    tab.type("Note (optional)", "She's walking again.")
    tab.click("Record the return")
    expect tab.is_visible("They have nothing on loan.")
    expect tab.texts(css(".diary p"))[..2] == ["Wheelchair WC-1 came back.", "She's walking again."]
  })
}
