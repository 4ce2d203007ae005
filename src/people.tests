import test_tabs { css, open_tab }
import server/scenarios { TestClient, anonymous, checkpoint }
import ./book { Contact }
import ./diary
import ./helpers { add_household, id_of, invited, mailed_code, signed_in }
import ./households
import ./main { play }
import ./people
import ./reset

test "the coordinator invites a second one, demotes them, and disables them"
    with scenarios, test_tabs {
  play(() => {
    (office, since) = (signed_in("admin").open_tab("/account"), checkpoint())
    office.click("Volunteers")
    office.click("Invite someone")
    office.type("Their name", "ann")
    office.type("Their email", "ann@example.com")
    office.type("Their role", "Coordinator")
    office.click("Invite")
    anonymous().send(Server.reset.set_password(mailed_code("ann", since), "a-password"))

    ann = signed_in("ann")
    expect ann.send(Server.people.list()).size == 2
    office.click("Change ann’s account")
    office.click("Make a volunteer")
    expect ann.send(Server.people.list()) fails e and e.kind is :forbidden
    office.click("Change ann’s account")
    office.click("Close the account")
    expect ann.send(Server.people.list()) fails e and e.kind is :signed_out
  })
}

test "a volunteer can't invite anyone, give a role or disable an account" with scenarios {
  play(() => {
    ((ann, ann_id), (_, bo_id)) = (invited("ann"), invited("bo"))
    for call in [
      Server.people.invite("cy", "cy@example.com", :volunteer),
      Server.people.set_role(ann_id, :coordinator),
      Server.people.set_disabled(bo_id, true),
    ] {
      expect ann.send(call) fails e and e.kind is :forbidden
    }
  })
}

test "a coordinator can disable another, even the first, but not themselves" with scenarios {
  play(() => {
    ((ann, ann_id), first) = (invited("ann", :coordinator), signed_in("admin"))
    ann.send(Server.people.set_disabled(id_of(ann, "admin"), true))
    expect first.send(Server.people.list()) fails e and e.kind is :signed_out
    expect ann.send(Server.people.set_disabled(ann_id, true)) fails e and e.kind is :forbidden
  })
}

test "the coordinator is told of the households that a volunteer has left behind"
    with scenarios, test_tabs {
  play(() => {
    ((ann, ann_id), (bo, _), admin) = (invited("ann"), invited("bo"), signed_in("admin"))
    _ = (add_household(ann, "Som"), add_household(ann, "Noi"), add_household(bo, "Dam"))
    admin.send(Server.people.set_disabled(ann_id, true))
    office = admin.open_tab("/people")
    expect office.texts(css(".alert"))
      == ["ann has left. Choose another volunteer for their 2 households."]
    expect office.texts(css("tbody td:nth-child(3)")) == ["2", "1", "0"]

    office.click("Change bo’s account")
    office.click("Make a coordinator")
    office.click(css("dialog button", text: "Make a coordinator"))
    expect bo.send(Server.households.list()).size == 3
  })
}

test "an invitation isn't withdrawn while it has households" with scenarios {
  play(() => {
    admin = signed_in("admin")
    for name in ["ann", "bo"] {
      admin.send(Server.people.invite(name, "{name}@example.com", :volunteer))
    }

    _ = admin.send(Server.households.add(Contact { name: "Som" }, id_of(admin, "ann")))
    expect admin.send(Server.people.withdraw(id_of(admin, "ann"))) fails e
      and e.message.contains("households")
    admin.send(Server.people.withdraw(id_of(admin, "bo")))
    expect admin.send(Server.people.list()).size == 2
  })
}

test "only the coordinator changes a volunteer's name, and her old entries then show it"
    with scenarios, test_tabs {
  play(() => {
    (admin, (malee, malee_id)) = (signed_in("admin"), invited("Malee"))
    kham = add_household(malee, "Kham")
    malee.send(Server.diary.add_note(kham, "Nobody was at home."))
    hers = malee.open_tab("/account")
    expect hers.texts(css("main button")) == ["Sign out", "Change password"]
    expect malee.send(Server.people.rename(malee_id, Edit.of("Malee", "Coordinator"))) fails e
      and e.kind is :forbidden

    office = admin.open_tab("/people")
    office.click("Change Malee’s account")
    office.click("Change name")
    office.type(css("dialog input"), "Malee S.")
    office.click("Save")
    hers.visit("/households/{kham}")
    expect hers.texts(css(".diary small")) == ["Mar 1, 2027 · Malee S."]
  })
}

test "two people may share a name, but a late change doesn't undo a newer one" with scenarios {
  play(() => {
    (admin, (_, ann_id), _) = (signed_in("admin"), invited("ann"), invited("bo"))
    _ = admin.send(Server.people.rename(ann_id, Edit.of("ann", "bo")))
    expect admin.send(Server.people.rename(ann_id, Edit.of("ann", "Anne"))) fails e
      and e.code == "changed_elsewhere"
    expect admin.send(Server.people.rename("nobody", Edit.of("ann", "Anne"))) fails e
      and e.kind is :not_found
    expect admin.send(Server.people.list()).count(person => person.name == "bo") == 2
  })
}
