import test_tabs { css }
import server/scenarios
import ./helpers { invited, signed_in }
import ./main { play }

with scenarios

test "the coordinator sets one kind's period, but not to nothing" with test_tabs {
  play(() => {
    tab = signed_in("admin").open_tab("/equipment")
    tab.click("Change the period for walkers")
    tab.type("Guaranteed period, in days", "0")
    tab.click("Save")
    expect tab.is_visible("Enter a number of days from 1 to 3,650.")
    tab.type("Guaranteed period, in days", "45")
    tab.click("Save")
    expect tab.texts(css(".period span"))
      == ["Guaranteed for 90 days", "Guaranteed for 45 days", "Guaranteed for 120 days"]
  })
}

test "a volunteer can't set a period" with test_tabs {
  play(() => {
    (ann, _) = invited("ann")
    expect not ann.open_tab("/equipment").is_visible("Change the period for walkers")
    expect ann.send(Server.periods.set(:walker, Edit.of(60, 1))) fails e and e.kind is :forbidden
  })
}

test "a form that's out of date doesn't overwrite a newer period" {
  play(() => {
    admin = signed_in("admin")
    _ = admin.send(Server.periods.set(:walker, Edit.of(60, 30)))
    expect admin.send(Server.periods.set(:walker, Edit.of(60, 75))) fails e
      and e.code == "changed_elsewhere"
    expect admin.send(Server.periods.days(:walker)) == 30
  })
}
