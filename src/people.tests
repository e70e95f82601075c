import test_tabs { css, open_tab }
import server/scenarios { anonymous, checkpoint }
import ./helpers { id_of, invited, mailed_code, signed_in }
import ./main { play }
import ./reset

test "an admin invites a leader, demotes them, and disables them" with scenarios, test_tabs {
  play(() => {
    (office, since) = (signed_in("admin").open_tab("/account"), checkpoint())
    office.click("Account menu")
    office.click("People")
    office.type("Their name", "ann")
    office.type("Their email", "ann@example.com")
    office.type("Their role", "leader")
    office.click("Invite")
    anonymous().send(Server.reset.set_password(mailed_code("ann", since), "a-password"))

    ann = signed_in("ann")
    expect ann.send(Server.people.list()).size == 2
    office.click("Change ann@example.com")
    office.click("Make researcher")
    expect ann.send(Server.people.list()) fails e and e.kind is :forbidden
    office.click("Change ann@example.com")
    office.click("Disable")
    expect ann.send(Server.people.list()) fails e and e.kind is :signed_out
  })
}

test "staff can't give a role, or change their equals or an admin" with scenarios {
  play(() => {
    (ann, _) = (invited("ann", :leader), invited("bo", :leader))
    inviting = Server.people.invite("cy", "cy@example.com", :leader)
    expect ann.send(inviting) fails e and e.kind is :forbidden
    for person in ann.send(Server.people.list()) {
      expect ann.send(Server.people.set_disabled(person.id, true)) fails e and e.kind is :forbidden
    }
  })
}

test "an admin can disable another, even the first, but not themselves" with scenarios {
  play(() => {
    (ann, first) = (invited("ann", :admin), signed_in("admin"))
    ann_id = id_of(ann, "ann")
    ann.send(Server.people.set_disabled(id_of(ann, "admin"), true))
    expect first.send(Server.people.list()) fails e and e.kind is :signed_out
    expect ann.send(Server.people.set_disabled(ann_id, true)) fails e and e.kind is :forbidden
  })
}

test "a withdrawn invitation ends its link, and its address can be invited again"
    with scenarios, test_tabs {
  play(() => {
    (kaisa, first) = (invited("kaisa", :leader), checkpoint())
    kaisa.send(Server.people.invite("Ann", "ann@example.com", :researcher))
    old_code = mailed_code("ann", first)
    office = kaisa.open_tab("/people")
    office.click("Change ann@example.com")
    office.click("Withdraw the invitation")
    expect office.texts(css("tbody tr > :first-child")) == ["Admin", "kaisa"]

    tab = open_tab("/reset#{old_code}", browser: "ann")
    tab.type("Password", "a-password")
    tab.click("Set password")
    expect tab.is_visible("This link has been used or has expired.")

    second = checkpoint()
    kaisa.send(Server.people.invite("Ann", "ann@example.com", :researcher))
    anonymous().send(Server.reset.set_password(mailed_code("ann", second), "a-password"))
    expect signed_in("ann").send(Server.account.my_name()) == "Ann"
  })
}
