import tasks
import test_tabs { css, open_tab }
import server/scenarios { TestClient, anonymous, becomes_true, checkpoint }
import ./helpers/accounts { id_of, invitation_from, invited, joined, mailed_code, signed_in }
import ./main { play }
import ./people
import ./planning
import ./reset
import ./team

test "an admin invites someone as a chair, demotes them, and disables them"
    with scenarios, test_tabs {
  play(() => {
    (office, since) = (signed_in("admin").open_tab("/account"), checkpoint())
    office.click("People")
    office.click("Invite someone")
    office.type("Their name", "ann")
    office.type("Their email", "ann@example.com")
    office.type("Their role", "chair")
    office.click("Invite")
    anonymous().send(Server.reset.set_password(mailed_code("ann", since), "a-password"))

    ann = signed_in("ann")
    expect ann.send(Server.people.list()).size == 2
    office.click("Change ann@example.com")
    office.click("Make member")
    expect ann.send(Server.people.list()) fails e and e.kind is :forbidden
    office.click("Change ann@example.com")
    office.click("Disable")
    expect ann.send(Server.people.list()) fails e and e.kind is :signed_out
  })
}

test "a chair can't give a role, or change their equals or an admin" with scenarios {
  play(() => {
    ((ann, _), _) = (invited("ann", :chair), invited("bo", :chair))
    inviting = Server.people.invite("cy", "cy@example.com", :chair)
    expect ann.send(inviting) fails e and e.kind is :forbidden
    for person in ann.send(Server.people.list()) {
      expect ann.send(Server.people.set_disabled(person.id, true)) fails e and e.kind is :forbidden
    }
  })
}

test "an admin can disable another, even the first, but not themselves" with scenarios {
  play(() => {
    ((ann, ann_id), first) = (invited("ann", :admin), signed_in("admin"))
    ann.send(Server.people.set_disabled(id_of(ann, "admin"), true))
    expect first.send(Server.people.list()) fails e and e.kind is :signed_out
    expect ann.send(Server.people.set_disabled(ann_id, true)) fails e and e.kind is :forbidden
  })
}

test "a newcomer waits until a chair lets them in" with scenarios, test_tabs {
  play(() => {
    ((chair, _), (member, _), cy) = (invited("ann", :chair), invited("bo"), joined("cy"))
    letting_in = Server.people.let_in(id_of(chair, "cy"))
    for other in [member, copy cy] {
      expect other.send(letting_in) fails e and e.kind is :forbidden
    }

    expect not cy.send(Server.account.me()).is_on_team

    (waiting, tab) = (cy.open_tab("/"), chair.open_tab("/"))
    expect waiting.is_visible("You've joined")
    tab.click("1 person is waiting to be let in")
    expect tab.texts(css("td .status")) == ["On the team", "On the team", "On the team", "Waiting"]
    tab.click("Let in cy@example.com")
    expect cy.send(Server.account.me()).is_on_team
    expect not tab.is_visible("Waiting")
    expect becomes_true(15s, () => waiting.is_visible("No calls are booked."))
  })
}

test "a newcomer who is disabled and enabled again is still waiting" with scenarios {
  play(() => {
    (admin, _) = (signed_in("admin"), joined("cy"))
    for is_disabled in [true, false] {
      admin.send(Server.people.set_disabled(id_of(admin, "cy"), is_disabled))
    }

    expect not signed_in("cy").send(Server.account.me()).is_on_team
  })
}

test "a newcomer who is given a role needn't be let in as well" with scenarios {
  play(() => {
    (admin, cy) = (signed_in("admin"), joined("cy"))
    admin.send(Server.people.set_role(id_of(admin, "cy"), :chair))
    expect cy.send(Server.account.me()).is_on_team
  })
}

// ## Withdrawing an invitation

// The People screen, the team's list and the planner each find people in their own way.
fn places_that_list(chair: TestClient, id: Str) -> Int {
  chair.send(Server.people.list()).count(it => it.id == id)
    + chair.send(Server.team.list()).count(it => it.id == id)
    + chair.send(Server.planning.plan(none, none)).candidates.count(it => it.id == id)
}

test "withdrawing an invitation takes that person off the team, and ends their link"
    with scenarios, test_tabs {
  play(() => {
    ((chair, _), accepting) = (invited("ann", :chair), invitation_from(signed_in("admin"), "bo"))
    id = id_of(chair, "bo")
    expect places_that_list(chair, id) == 3
    tab = chair.open_tab("/people")
    tab.click("Change bo@example.com")
    tab.click("Withdraw invitation")
    expect places_that_list(chair, id) == 0 and not tab.is_visible("bo@example.com")
    expect anonymous().send(accepting) fails e and e.kind is :invalid

    // Their address is free again, and they'd have to be let in like anyone else.
    expect not joined("bo").send(Server.account.me()).is_on_team
  })
}

test "an invitation can't be withdrawn once it's accepted, or by someone of no higher rank"
    with scenarios {
  play(() => {
    ((chair, _), (member, member_id)) = (invited("ann", :chair), invited("bo"))
    admin = signed_in("admin")
    (_, _) = (invitation_from(admin, "cy"), invitation_from(admin, "dee", :chair))
    (next_member, next_chair) = (id_of(admin, "cy"), id_of(admin, "dee"))
    expect chair.send(Server.people.withdraw(member_id)) fails e and e.code == "in_use"
    expect chair.send(Server.people.withdraw(next_chair)) fails e and e.kind is :forbidden
    expect member.send(Server.people.withdraw(next_member)) fails e and e.kind is :forbidden
    for id in [member_id, next_member, next_chair] { expect places_that_list(chair, id) == 3 }
  })
}

test "when an invitation is accepted as it's withdrawn, just one of those happens" with scenarios {
  play(() => {
    admin = signed_in("admin")
    (accepting, id) = (invitation_from(admin, "bo"), id_of(admin, "bo"))
    (clients, sent) = ([anonymous(), copy admin], [accepting, Server.people.withdraw(id)])
    simulate(only: [], () => {
      worked = tasks.map_index(2, i => clients[i].post_call(sent[i]).status() < 300)
      expect worked[0] != worked[1]
      expect places_that_list(admin, id) == if worked[0] { 3 } else { 0 }
    })
  })
}

test "a chair can list people just as an invitation is withdrawn" with scenarios {
  play(() => {
    (admin, (chair, _)) = (signed_in("admin"), invited("ann", :chair))
    _ = invitation_from(admin, "bo")
    id = id_of(admin, "bo")
    simulate(only: [], () => {
      _ = tasks.map_index(2, i => {
        if i == 0 {
          names = chair.send(Server.people.list()).map(it => copy it.name)
          expect names == ["Admin", "ann", "bo"] or names == ["Admin", "ann"]
        } else {
          admin.send(Server.people.withdraw(id))
        }
      })
    })
  })
}

// ## Invitations from someone who is disabled or demoted

fn names_on_people(chair: TestClient) -> List<Text> {
  chair.send(Server.people.list()).map(it => copy it.name).sorted()
}

test "disabling someone withdraws their open invitations for good" with scenarios, test_tabs {
  play(() => {
    (admin, (bea, _)) = (signed_in("admin"), invited("bea", :admin))
    ended = [invitation_from(bea, "cy", :admin), invitation_from(bea, "dee", :member)]
    anonymous().send(invitation_from(bea, "eve", :member))
    flos = invitation_from(admin, "flo", :member)

    tab = admin.open_tab("/people")
    for choice in ["Disable", "Enable"] {
      tab.click("Change bea@example.com")
      tab.click(choice)
      for link in ended { expect anonymous().send(link) fails e and e.kind is :invalid }
      expect tab.texts(css("tbody .name")) == ["Admin", "bea", "eve", "flo"]
    }

    anonymous().send(flos)
    for name in ["eve", "flo"] { expect signed_in(name).send(Server.account.me()).is_on_team }
  })
}

test "lowering someone's role withdraws just what they could no longer send" with scenarios {
  play(() => {
    (admin, (bea, bea_id)) = (signed_in("admin"), invited("bea", :admin))
    (cys, dees) = (invitation_from(bea, "cy", :admin), invitation_from(bea, "dee", :member))
    _ = invitation_from(bea, "eve", :chair)
    eves = invitation_from(admin, "eve", :chair)
    admin.send(Server.people.set_role(bea_id, :chair))
    expect anonymous().send(cys) fails e and e.kind is :invalid
    for link in [dees, eves] { anonymous().send(link) }
    expect names_on_people(admin) == ["Admin", "bea", "dee", "eve"]
    expect signed_in("eve").send(Server.account.me()).is_chair
  })
}

test "an invitation goes by the role that it gives now, and ends even if it's disabled"
    with scenarios {
  play(() => {
    (admin, (bea, bea_id)) = (signed_in("admin"), invited("bea", :admin))
    (cys, dees) = (invitation_from(bea, "cy", :member), invitation_from(bea, "dee", :admin))
    _ = invitation_from(bea, "eve", :admin)
    bea.send(Server.people.set_role(id_of(bea, "cy"), :admin))
    admin.send(Server.people.set_role(id_of(admin, "dee"), :member))
    bea.send(Server.people.set_disabled(id_of(bea, "eve"), true))
    admin.send(Server.people.set_role(bea_id, :chair))
    expect anonymous().send(cys) fails e and e.kind is :invalid
    anonymous().send(dees)
    expect names_on_people(admin) == ["Admin", "bea", "dee"]
  })
}

test "an invitation that's sent or accepted just as its sender is removed isn't left open"
    with scenarios {
  play(() => {
    (admin, (bea, bea_id)) = (signed_in("admin"), invited("bea", :admin))
    sent = [
      each(Server.people.set_disabled(bea_id, true), Server.people.set_role(bea_id, :chair)),
      invitation_from(bea, "cy", :admin),
      Server.people.invite("dee", "dee@example.com", :admin),
    ]

    clients = [copy admin, anonymous(), bea]
    simulate(only: [], () => {
      worked = tasks.map_index(3, i => clients[i].post_call(sent[i]).status() < 300)
      expect worked[0]
      expect names_on_people(admin).join(" ")
        == if worked[1] { "Admin bea cy" } else { "Admin bea" }
    })
  })
}
