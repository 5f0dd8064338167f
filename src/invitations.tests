// Runs generated actions on the real server and on a plain model of who is invited by whom.
// Afterward it tries every link that was mailed, to see who can get in.
import calls { ExportCall }
import server/scenarios { anonymous, kill, start }
import ./helpers/accounts { id_of, invitation_from, invited, signed_in }
import ./main { play }
import ./people
import ./roles { Role }

// The first admin gives every role and disables people, and is never changed themselves.
type Sender = admin | ann | bea
type Guest = cy | dee | eve

type Action =
  | invite(sender: Sender, guest: Guest, role: Role)
  | accept(guest: Guest)
  | set_role(sender: Sender, role: Role)
  | set_guests_role(guest: Guest, role: Role)
  | disable_or_enable(sender: Sender)
  | restart

type Actions = List<Action> where it.size <= 10

data Standing { role: Role, is_disabled: Bool = false }
data Open { sender: Sender, role: Role, link: ExportCall<()> }

data Run {
  senders: Map<Sender, Standing>,
  open: Map<Guest, Open> = Map(),
  accepted: List<Guest> = [],
  ended_links: List<ExportCall<()>> = [],
}

fn Standing.may_send(self, role: Role) -> Bool {
  not @is_disabled and (@role is :admin or (@role, role) == (:chair, :member))
}

fn Run.end(edit self, guest: Guest) {
  if @open.swap_remove(guest) is some(ended) { @ended_links.push(ended.link) }
}

fn Run.end_what_they_cannot_send(edit self, sender: Sender) {
  for guest, it in copy @open {
    if it.sender == sender and not @senders[sender].may_send(it.role) { @end(guest) }
  }
}

fn Run.apply(edit self, action: Action) {
  admin = signed_in("admin")
  match action {
    :invite(sender, guest, role) => {
      // Only someone of a higher rank can replace an invitation.
      is_free = @open.get(guest).map(it => it.role.rank() < @senders[sender].role.rank()) else true
      if @accepted.has(guest) or not is_free or not @senders[sender].may_send(role) { return }
      @end(guest)
      link = invitation_from(signed_in(sender.name), guest.name, role)
      @open[guest] = Open { sender, role, link }
    }
    :accept(guest) => if @open.swap_remove(guest) is some(it) {
      anonymous().send(it.link)
      @accepted.push(guest)
    }
    :set_role(sender, role) => if sender is not :admin {
      admin.send(Server.people.set_role(id_of(admin, sender.name), role))
      is_lowered = role.rank() < @senders[sender].role.rank()
      @senders[sender].role = role
      if is_lowered { @end_what_they_cannot_send(sender) }
    }
    :set_guests_role(guest, role) => if edit @open.get(guest) is some(it) {
      admin.send(Server.people.set_role(id_of(admin, guest.name), role))
      it.role = role
    }
    :disable_or_enable(sender) => if sender is not :admin {
      is_disabled = not @senders[sender].is_disabled
      admin.send(Server.people.set_disabled(id_of(admin, sender.name), is_disabled))
      @senders[sender].is_disabled = is_disabled
      if is_disabled { @end_what_they_cannot_send(sender) }
    }
    :restart => {
      kill()
      start([])
    }
  }
}

fn Run.compare(self) {
  listed = signed_in("admin").send(Server.people.list())
  for guest in Guest.all {
    found = listed.first_where(it => it.name == guest.name)
    expect (found is not none) == (@open.has(guest) or @accepted.has(guest))
    expect (found?.is_invited == true) == @open.has(guest)
  }
}

// So that even a short list of actions has invitations of each role to end.
const opening: List<Action> = [
  :invite(:bea, :cy, :admin),
  :invite(:bea, :dee, :chair),
  :invite(:ann, :eve, :member),
]

test "a link works just until its sender is disabled or loses the right to send it" (
  actions: Actions,
) with scenarios {
  set_time_limit(2m)
  play(() => {
    var run = Run { senders: Map.of(Sender.all, it => (it, Standing { role: :admin })) }
    for name in ["ann", "bea"] { _ = invited(name, :admin) }
    for action in opening + actions {
      run.apply(action)
      run.compare()
    }

    for link in run.ended_links { expect anonymous().send(link) fails e and e.kind is :invalid }
    for _, it in run.open { anonymous().send(it.link) }
  })
}
