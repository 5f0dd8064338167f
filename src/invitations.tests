// What becomes of an invitation that hasn't been accepted.
import calls { ExportCall }
import tasks
import test_tabs { css }
import server/scenarios { TestClient, anonymous, kill, start }
import ./account
import ./helpers/accounts { id_of, invitation_from, invited, joined, signed_in }
import ./main { play }
import ./people
import ./planning
import ./roles { Role }
import ./team

// ## Withdrawing an invitation

// The People screen, the team's list and the planner each find people in their own way.
fn places_that_list(chair: TestClient, id: Str) -> Int {
  chair.send(Server.people.list()).count(it => it.id == id)
    + chair.send(Server.team.list()).count(it => it.id == id)
    + chair.send(Server.planning.plan(none, none)).candidates.count(it => it.id == id)
}

test "withdrawing an invitation takes that person off the team, and ends their link"
    with scenarios, test_tabs {
  play(() => {
    ((chair, _), accepting) = (invited("ann", :chair), invitation_from(signed_in("admin"), "bo"))
    id = id_of(chair, "bo")
    expect places_that_list(chair, id) == 3
    tab = chair.open_tab("/people")
    tab.click("Change bo@example.com")
    tab.click("Withdraw invitation")
    expect places_that_list(chair, id) == 0 and not tab.is_visible("bo@example.com")
    expect anonymous().send(accepting) fails e and e.kind is :invalid

    // Their address is free again, and they'd have to be let in like anyone else.
    expect not joined("bo").send(Server.account.me()).is_on_team
  })
}

test "an invitation can't be withdrawn once it's accepted, or by someone of no higher rank"
    with scenarios {
  play(() => {
    ((chair, _), (member, member_id)) = (invited("ann", :chair), invited("bo"))
    admin = signed_in("admin")
    (_, _) = (invitation_from(admin, "cy"), invitation_from(admin, "dee", :chair))
    (next_member, next_chair) = (id_of(admin, "cy"), id_of(admin, "dee"))
    expect chair.send(Server.people.withdraw(member_id)) fails e and e.code == "in_use"
    expect chair.send(Server.people.withdraw(next_chair)) fails e and e.kind is :forbidden
    expect member.send(Server.people.withdraw(next_member)) fails e and e.kind is :forbidden
    for id in [member_id, next_member, next_chair] { expect places_that_list(chair, id) == 3 }
  })
}

test "when an invitation is accepted as it's withdrawn, just one of those happens" with scenarios {
  play(() => {
    admin = signed_in("admin")
    (accepting, id) = (invitation_from(admin, "bo"), id_of(admin, "bo"))
    (clients, sent) = ([anonymous(), copy admin], [accepting, Server.people.withdraw(id)])
    simulate(only: [], () => {
      worked = tasks.map_index(2, i => clients[i].post_call(sent[i]).status() < 300)
      expect worked[0] != worked[1]
      expect places_that_list(admin, id) == if worked[0] { 3 } else { 0 }
    })
  })
}

test "a chair can list people just as an invitation is withdrawn" with scenarios {
  play(() => {
    (admin, (chair, _)) = (signed_in("admin"), invited("ann", :chair))
    _ = invitation_from(admin, "bo")
    id = id_of(admin, "bo")
    simulate(only: [], () => {
      _ = tasks.map_index(2, i => {
        if i == 0 {
          names = chair.send(Server.people.list()).map(it => copy it.name)
          expect names == ["Admin", "ann", "bo"] or names == ["Admin", "ann"]
        } else {
          admin.send(Server.people.withdraw(id))
        }
      })
    })
  })
}

// ## Invitations from someone who is disabled or demoted

fn names_on_people(chair: TestClient) -> List<Text> {
  chair.send(Server.people.list()).map(it => copy it.name).sorted()
}

test "disabling someone withdraws their open invitations for good" with scenarios, test_tabs {
  play(() => {
    (admin, (bea, _)) = (signed_in("admin"), invited("bea", :admin))
    ended = [invitation_from(bea, "cy", :admin), invitation_from(bea, "dee", :member)]
    anonymous().send(invitation_from(bea, "eve", :member))
    flos = invitation_from(admin, "flo", :member)

    tab = admin.open_tab("/people")
    for choice in ["Disable", "Enable"] {
      tab.click("Change bea@example.com")
      tab.click(choice)
      for link in ended { expect anonymous().send(link) fails e and e.kind is :invalid }
      expect tab.texts(css("tbody .name")) == ["Admin", "bea", "eve", "flo"]
    }

    anonymous().send(flos)
    for name in ["eve", "flo"] { expect signed_in(name).send(Server.account.me()).is_on_team }
  })
}

test "lowering someone's role withdraws just what they could no longer send" with scenarios {
  play(() => {
    (admin, (bea, bea_id)) = (signed_in("admin"), invited("bea", :admin))
    (cys, dees) = (invitation_from(bea, "cy", :admin), invitation_from(bea, "dee", :member))
    _ = invitation_from(bea, "eve", :chair)
    eves = invitation_from(admin, "eve", :chair)
    admin.send(Server.people.set_role(bea_id, :chair))
    expect anonymous().send(cys) fails e and e.kind is :invalid
    for link in [dees, eves] { anonymous().send(link) }
    expect names_on_people(admin) == ["Admin", "bea", "dee", "eve"]
    expect signed_in("eve").send(Server.account.me()).is_chair
  })
}

test "an invitation goes by the role that it gives now, and ends even if it's disabled"
    with scenarios {
  play(() => {
    (admin, (bea, bea_id)) = (signed_in("admin"), invited("bea", :admin))
    (cys, dees) = (invitation_from(bea, "cy", :member), invitation_from(bea, "dee", :admin))
    _ = invitation_from(bea, "eve", :admin)
    bea.send(Server.people.set_role(id_of(bea, "cy"), :admin))
    admin.send(Server.people.set_role(id_of(admin, "dee"), :member))
    bea.send(Server.people.set_disabled(id_of(bea, "eve"), true))
    admin.send(Server.people.set_role(bea_id, :chair))
    expect anonymous().send(cys) fails e and e.kind is :invalid
    anonymous().send(dees)
    expect names_on_people(admin) == ["Admin", "bea", "dee"]
  })
}

test "an invitation that's sent or accepted just as its sender is removed isn't left open"
    with scenarios {
  play(() => {
    (admin, (bea, bea_id)) = (signed_in("admin"), invited("bea", :admin))
    sent = [
      each(Server.people.set_disabled(bea_id, true), Server.people.set_role(bea_id, :chair)),
      invitation_from(bea, "cy", :admin),
      Server.people.invite("dee", "dee@example.com", :admin),
    ]

    clients = [copy admin, anonymous(), bea]
    simulate(only: [], () => {
      worked = tasks.map_index(3, i => clients[i].post_call(sent[i]).status() < 300)
      expect worked[0]
      expect names_on_people(admin).join(" ")
        == if worked[1] { "Admin bea cy" } else { "Admin bea" }
    })
  })
}

// ## A plain model of who is invited by whom
// This runs generated actions on it and on the real server. Afterward it tries every link that was
// mailed, to see who can get in.

// The first admin gives every role and disables people, and is never changed themselves.
type Sender = admin | ann | bea
type Guest = cy | dee | eve

type Action =
  | invite(sender: Sender, guest: Guest, role: Role)
  | accept(guest: Guest)
  | set_role(sender: Sender, role: Role)
  | set_guests_role(guest: Guest, role: Role)
  | disable_or_enable(sender: Sender)
  | restart

type Actions = List<Action> where it.size <= 10

data Standing { role: Role, is_disabled: Bool = false }
data Open { sender: Sender, role: Role, link: ExportCall<()> }

data Run {
  senders: Map<Sender, Standing>,
  open: Map<Guest, Open> = Map(),
  accepted: List<Guest> = [],
  ended_links: List<ExportCall<()>> = [],
}

fn Standing.may_send(self, role: Role) -> Bool {
  not @is_disabled and (@role is :admin or (@role, role) == (:chair, :member))
}

fn Run.end(edit self, guest: Guest) {
  if @open.swap_remove(guest) is some(ended) { @ended_links.push(ended.link) }
}

fn Run.end_what_they_cannot_send(edit self, sender: Sender) {
  for guest, it in copy @open {
    if it.sender == sender and not @senders[sender].may_send(it.role) { @end(guest) }
  }
}

fn Run.apply(edit self, action: Action) {
  admin = signed_in("admin")
  match action {
    :invite(sender, guest, role) => {
      // Only someone of a higher rank can replace an invitation.
      is_free = @open.get(guest).map(it => it.role.rank() < @senders[sender].role.rank()) else true
      if @accepted.has(guest) or not is_free or not @senders[sender].may_send(role) { return }
      @end(guest)
      link = invitation_from(signed_in(sender.name), guest.name, role)
      @open[guest] = Open { sender, role, link }
    }
    :accept(guest) => if @open.swap_remove(guest) is some(it) {
      anonymous().send(it.link)
      @accepted.push(guest)
    }
    :set_role(sender, role) => if sender is not :admin {
      admin.send(Server.people.set_role(id_of(admin, sender.name), role))
      is_lowered = role.rank() < @senders[sender].role.rank()
      @senders[sender].role = role
      if is_lowered { @end_what_they_cannot_send(sender) }
    }
    :set_guests_role(guest, role) => if edit @open.get(guest) is some(it) {
      admin.send(Server.people.set_role(id_of(admin, guest.name), role))
      it.role = role
    }
    :disable_or_enable(sender) => if sender is not :admin {
      is_disabled = not @senders[sender].is_disabled
      admin.send(Server.people.set_disabled(id_of(admin, sender.name), is_disabled))
      @senders[sender].is_disabled = is_disabled
      if is_disabled { @end_what_they_cannot_send(sender) }
    }
    :restart => {
      kill()
      start([])
    }
  }
}

fn Run.compare(self) {
  listed = signed_in("admin").send(Server.people.list())
  for guest in Guest.all {
    found = listed.first_where(it => it.name == guest.name)
    expect (found is not none) == (@open.has(guest) or @accepted.has(guest))
    expect (found?.is_invited == true) == @open.has(guest)
  }
}

// So that even a short list of actions has invitations of each role to end.
const opening: List<Action> = [
  :invite(:bea, :cy, :admin),
  :invite(:bea, :dee, :chair),
  :invite(:ann, :eve, :member),
]

test "a link works just until its sender is disabled or loses the right to send it" (
  actions: Actions,
) with scenarios {
  set_time_limit(2m)
  play(() => {
    var run = Run { senders: Map.of(Sender.all, it => (it, Standing { role: :admin })) }
    for name in ["ann", "bea"] { _ = invited(name, :admin) }
    for action in opening + actions {
      run.apply(action)
      run.compare()
    }

    for link in run.ended_links { expect anonymous().send(link) fails e and e.kind is :invalid }
    for _, it in run.open { anonymous().send(it.link) }
  })
}
