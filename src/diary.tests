import test_tabs { css }
import server/scenarios { wait }
import ./helpers { add_household, invited, signed_in }
import ./main { play }

with scenarios

test "notes are listed newest first, with their author and the day in Thailand" with test_tabs {
  play(() => {
    (ann, _) = invited("ann")
    som = add_household(ann, "Som")
    tab = ann.open_tab("/households/{som}")
    tab.type("A note for the diary", " ")
    tab.click("Add note")
    expect tab.is_visible("Write the note first.")
    tab.type("A note for the diary", "Nobody was at home.")
    tab.click("Add note")

    // It's still March 1 in UTC, but past midnight in the village.
    wait(9h)
    signed_in("admin").send(Server.diary.add_note(som, "I rang her son."))
    tab.reload()
    expect tab.texts(css(".diary p")) == ["I rang her son.", "Nobody was at home."]
    expect tab.texts(css(".diary small")) == ["Mar 2, 2027 · Coordinator", "Mar 1, 2027 · ann"]
  })
}

test "a volunteer can't read or write the diary of another's household" {
  play(() => {
    (som, (bo, _)) = (add_household(invited("ann").0, "Som"), invited("bo"))
    expect bo.send(Server.diary.entries(som)) fails e and e.kind is :forbidden
    expect bo.send(Server.diary.add_note(som, "Hello")) fails e and e.kind is :forbidden
  })
}
