// Letting people in, giving roles and disabling. invitations.tests has the open invitations.
import test_tabs { css }
import server/scenarios { anonymous, becomes_true, checkpoint }
import ./helpers/accounts { id_of, invited, joined, mailed_code, signed_in }
import ./main { play }
import ./people
import ./reset

test "an admin invites someone as a chair, demotes them, and disables them"
    with scenarios, test_tabs {
  play(() => {
    (office, since) = (signed_in("admin").open_tab("/account"), checkpoint())
    office.click("People")
    office.click("Invite someone")
    office.type("Their name", "ann")
    office.type("Their email", "ann@example.com")
    office.type("Their role", "chair")
    office.click("Invite")
    anonymous().send(Server.reset.set_password(mailed_code("ann", since), "a-password"))

    ann = signed_in("ann")
    expect ann.send(Server.people.list()).size == 2
    office.click("Change ann@example.com")
    office.click("Make member")
    expect ann.send(Server.people.list()) fails e and e.kind is :forbidden
    office.click("Change ann@example.com")
    office.click("Disable")
    expect ann.send(Server.people.list()) fails e and e.kind is :signed_out
  })
}

test "a chair can't give a role, or change their equals or an admin" with scenarios {
  play(() => {
    ((ann, _), _) = (invited("ann", :chair), invited("bo", :chair))
    inviting = Server.people.invite("cy", "cy@example.com", :chair)
    expect ann.send(inviting) fails e and e.kind is :forbidden
    for person in ann.send(Server.people.list()) {
      expect ann.send(Server.people.set_disabled(person.id, true)) fails e and e.kind is :forbidden
    }
  })
}

test "an admin can disable another, even the first, but not themselves" with scenarios {
  play(() => {
    ((ann, ann_id), first) = (invited("ann", :admin), signed_in("admin"))
    ann.send(Server.people.set_disabled(id_of(ann, "admin"), true))
    expect first.send(Server.people.list()) fails e and e.kind is :signed_out
    expect ann.send(Server.people.set_disabled(ann_id, true)) fails e and e.kind is :forbidden
  })
}

test "a newcomer waits until a chair lets them in" with scenarios, test_tabs {
  play(() => {
    ((chair, _), (member, _), cy) = (invited("ann", :chair), invited("bo"), joined("cy"))
    letting_in = Server.people.let_in(id_of(chair, "cy"))
    for other in [member, copy cy] {
      expect other.send(letting_in) fails e and e.kind is :forbidden
    }

    expect not cy.send(Server.account.me()).is_on_team

    (waiting, tab) = (cy.open_tab("/"), chair.open_tab("/"))
    expect waiting.is_visible("You've joined")
    tab.click("1 person is waiting to be let in")
    expect tab.texts(css("td .status")) == ["On the team", "On the team", "On the team", "Waiting"]
    tab.click("Let in cy@example.com")
    expect cy.send(Server.account.me()).is_on_team
    expect not tab.is_visible("Waiting")
    expect becomes_true(15s, () => waiting.is_visible("No calls are booked."))
  })
}

test "a newcomer who is disabled and enabled again is still waiting" with scenarios {
  play(() => {
    (admin, _) = (signed_in("admin"), joined("cy"))
    for is_disabled in [true, false] {
      admin.send(Server.people.set_disabled(id_of(admin, "cy"), is_disabled))
    }

    expect not signed_in("cy").send(Server.account.me()).is_on_team
  })
}

test "a newcomer who is given a role needn't be let in as well" with scenarios {
  play(() => {
    (admin, cy) = (signed_in("admin"), joined("cy"))
    admin.send(Server.people.set_role(id_of(admin, "cy"), :chair))
    expect cy.send(Server.account.me()).is_on_team
  })
}
