// What becomes of an invitation when its sender leaves, or is given another role.
import tasks
import test_tabs { BrowserTab, css }
import server/scenarios { TestClient, anonymous, becomes_true, checkpoint, kill, start, wait }
import ./account { mailed_code, signed_in }
import ./main { play }
import ./people { id_of, invited }
import ./reset
import ./roles { Role }

with scenarios, test_tabs

// Returns the code in the link that they're mailed.
fn invite(sender: TestClient, name: Str, role: Role) -> Text {
  since = checkpoint()
  sender.send(Server.people.invite(name, "{name}@example.com", role))
  mailed_code(name, since)
}

fn lets_in(code: Str) -> Bool {
  anonymous().send(Server.reset.set_password(code, "a-password")) catch e {
    expect e.code == "bad-link"
    return false
  }

  true
}

fn ask_for_link(name: Str) {
  anonymous().send(Server.reset.send_link("{name}@example.com"))
}

fn still_invited(staff: TestClient) -> List<Text> {
  staff.send(Server.people.list()).filter(it => it.is_invited).map(it => it.name).sorted()
}

// Returns the toasts that follow, without their buttons, and waits for them to go.
fn change(office: BrowserTab, name: Str, choice: Str) -> List<Text> {
  office.click("Change {name}@example.com")
  office.click(choice)
  wait(3s)
  told = office.texts(css("[data-kind]")).map(toast => toast.replace(" ×", ""))
  wait(1m)
  told
}

test "disabling an admin ends the invitations that she sent, for good" {
  play(() => {
    ((ada, _), admin) = (invited("ada", :admin), signed_in("admin"))
    var codes = [invite(ada, "cy", :admin), invite(ada, "di", :manager)].list()
    codes.push(invite(ada, "ed", :engineer))
    expect lets_in(invite(ada, "flo", :engineer))
    wait(11m)  // No second link is sent any sooner.
    before = checkpoint()
    ask_for_link("cy")
    codes.push(mailed_code("cy", before))

    office = admin.open_tab("/people")
    told = change(office, "ada", "Disable")
    expect not codes.any(code => lets_in(code))
    expect told == ["That ended 3 invitations."]
    expect office.texts(css("tbody td:first-child")).sorted() == ["Admin", "ada", "flo"]
    expect signed_in("flo").send(Server.account.me()).name == "flo"

    expect change(office, "ada", "Enable").is_empty()
    wait(11m)
    after = checkpoint()
    for name in ["cy", "di", "ed"] { ask_for_link(name) }
    wait(1m)
    expect after.outgoing_calls("MAIL").is_empty() and still_invited(admin).is_empty()

    fresh = invite(admin, "ed", :engineer)
    expect not codes.any(code => lets_in(code))
    expect lets_in(fresh) and signed_in("ed").send(Server.account.me()).role is :engineer
  })
}

test "demoting an admin ends just the invitations that a manager couldn't send" {
  play(() => {
    ((ada, _), (maya, _)) = (invited("ada", :admin), invited("maya", :manager))
    codes = [invite(ada, "cy", :admin), invite(ada, "di", :manager), invite(maya, "gus", :engineer)]
    _ = invite(ada, "ed", :engineer)
    _ = ada.send(Server.people.set_role(id_of(ada, "gus"), :admin))
    kill()
    start([])

    office = signed_in("admin").open_tab("/people")
    told = change(office, "ada", "Make manager")
    expect still_invited(maya) == ["ed"] and not codes.any(code => lets_in(code))
    expect told == ["That ended 3 invitations."]

    mayas = invite(maya, "ed", :engineer)
    expect change(office, "ada", "Disable").is_empty()
    expect lets_in(mayas)
  })
}

test "whoever ends an invitation is told so, even if the first reply is lost" {
  play(() => {
    _ = invite(invited("maya", :manager).0, "ed", :engineer)
    office = signed_in("admin").open_tab("/people")
    office.click("Change maya@example.com")
    office.set_network(:lost_reply(1))
    office.click(each("Disable", "Make engineer"))
    expect becomes_true(45s, () => office.is_visible("That ended 1 invitation."))
  })
}

test "an invitation ends even if it has expired, or its invitee is disabled" {
  play(() => {
    ((ada, ada_id), admin) = (invited("ada", :admin), signed_in("admin"))
    _ = invite(ada, "cy", :admin)
    wait(200h)
    _ = invite(ada, "di", :admin)
    _ = admin.send(Server.people.set_disabled(id_of(admin, "di"), true))
    expect admin.send(Server.people.set_disabled(ada_id, true)) == 2
    expect still_invited(admin).is_empty()
  })
}

test "an invitation that's sent as its sender is removed is refused, or else ended" {
  play(() => {
    ((ada, ada_id), admin) = (invited("ada", :admin), signed_in("admin"))
    removal =
      each(Server.people.set_disabled(ada_id, true), Server.people.set_role(ada_id, :manager))
    simulate(only: [], () => {
      replies = tasks.map_index(2, i => {
        if i == 0 {
          admin.post_call(removal)
        } else {
          ada.post_call(Server.people.invite("cy", "cy@example.com", :admin))
        }
      })

      expect replies[1].status() is 200 | 401 | 403
      expect replies[0].body == if replies[1].status() == 200 { "1" } else { "0" }
      expect still_invited(admin).is_empty()
    })
  })
}

test "someone who accepts as their sender is disabled is either let in or counted as ended" {
  play(() => {
    ((ada, ada_id), admin) = (invited("ada", :admin), signed_in("admin"))
    code = invite(ada, "cy", :admin)
    simulate(only: [], () => {
      replies = tasks.map_index(2, i => {
        if i == 0 {
          admin.post_call(Server.people.set_disabled(ada_id, true))
        } else {
          anonymous().post_call(Server.reset.set_password(code, "a-password"))
        }
      })

      has_joined = replies[1].status() == 200
      expect replies[0].body == if has_joined { "0" } else { "1" }
      expect admin.send(Server.people.list()).any(it => it.name == "cy") == has_joined
    })
  })
}

// ## Against a plain model

type Sender = ada | bea
type Guest = cy | di | ed

type Action =
  | invite(Sender, Guest, Role)
  | give_role(Sender, Guest, Role)
  | accept(Guest)
  | withdraw(Guest)
  | new_role(Sender, Role)
  | disable_or_enable(Sender)
  | restart

type Actions = List<Action> where it.size <= 10

data Account { role: Role, is_disabled: Bool = false }
data Pending { sender: Sender, role: Role, code: Text }

data Model {
  senders: List<Account>,
  pending: Map<Guest, Pending> = Map(),
  joined: Map<Guest, Role> = Map(),
  codes: List<Text> = [],  // Every one that was mailed.
}

table could_send(sender: Role, invited: Role) -> Bool {
  :admin   | _         => true
  :manager | :engineer => true
  _        | _         => false
}

fn Model.may_send(self, sender: Sender, role: Role) -> Bool {
  account = @senders[Int(sender)]
  not account.is_disabled and could_send(account.role, role)
}

// Returns how many ended.
fn Model.end_invitations(edit self) -> Int {
  ended = @pending.keys().filter(guest => {
    @pending.get(guest) is some(it) and not @may_send(it.sender, it.role)
  })

  for guest in ended { _ = @pending.swap_remove(guest) }
  ended.size
}

// An action that isn't possible just then is left out.
fn act(action: Action, admin: TestClient, edit model: Model) {
  match action {
    :invite(sender, guest, role) => {
      was = model.pending.get(guest)?.role else :engineer
      if model.joined.has(guest) or not [was, role].all(it => model.may_send(sender, it)) { return }
      code = invite(signed_in(sender.name), guest.name, role)
      model.codes.push(code)
      model.pending[guest] = Pending { sender, role, code }
    }
    :give_role(sender, guest, role) => {
      if not model.may_send(sender, :admin) { return }
      if model.pending.get(guest) is some(was) {
        model.pending[guest] = Pending { ..was, sender, role }
      } else if model.joined.has(guest) {
        model.joined[guest] = role
      } else {
        return
      }

      _ = signed_in(sender.name).send(Server.people.set_role(id_of(admin, guest.name), role))
    }
    :accept(guest) => {
      accepted = model.pending.swap_remove(guest) else return
      expect lets_in(accepted.code)
      model.joined[guest] = accepted.role
    }
    :withdraw(guest) => {
      _ = model.pending.swap_remove(guest) else return
      admin.send(Server.people.withdraw(id_of(admin, guest.name)))
    }
    :new_role(sender, role) => {
      model.senders[Int(sender)].role = role
      told = admin.send(Server.people.set_role(id_of(admin, sender.name), role))
      expect told == model.end_invitations()
    }
    :disable_or_enable(sender) => {
      is_disabled = not model.senders[Int(sender)].is_disabled
      model.senders[Int(sender)].is_disabled = is_disabled
      told = admin.send(Server.people.set_disabled(id_of(admin, sender.name), is_disabled))
      expect told == model.end_invitations()
    }
    :restart => {
      kill()
      start([])
    }
  }
}

fn expect_same_guests(admin: TestClient, model: Model) {
  for code in model.codes {
    if not model.pending.any((_, it) => it.code == code) { expect not lets_in(code) }
  }

  everyone = admin.send(Server.people.list())
  for guest in Guest.all {
    listed = everyone.first_where(it => it.name == guest.name)
    expect listed?.role == (model.pending.get(guest)?.role else model.joined.get(guest))
    expect (listed?.is_invited else false) == model.pending.has(guest)
  }
}

test "an invitation lets someone in just while its sender has always been able to send it" (
  roles: (Role, Role),
  actions: Actions,
) {
  set_time_limit(5m)
  play(() => {
    (admin, _, _) = (signed_in("admin"), invited("ada", :admin), invited("bea", :admin))
    var model = Model { senders: List.filled(2, Account { role: :admin }) }

    // These give the drawn actions something to end, and then try whatever is left.
    opening: List<Action> = [:invite(:ada, :cy, roles.0), :invite(:bea, :di, roles.1)]
    for action in opening + actions + Guest.all.map(guest => Action.accept(guest)) {
      act(action, admin, edit model)
      expect_same_guests(admin, model)
    }
  })
}
