// What becomes of an invitation when its sender leaves, or is given another role.
import test_tabs { BrowserTab, css }
import server/scenarios { TestClient, anonymous, checkpoint, kill, start, wait }
import ./account { mailed_code, signed_in }
import ./main { play }
import ./people { id_of, invited }
import ./reset
import ./roles { Role }

with scenarios, test_tabs

// Returns the code in the link that they're mailed.
fn invite(sender: TestClient, name: Str, role: Role) -> Text {
  since = checkpoint()
  sender.send(Server.people.invite(name, "{name}@example.com", role))
  mailed_code(name, since)
}

fn lets_in(code: Str) -> Bool {
  anonymous().send(Server.reset.set_password(code, "a-password")) catch e {
    expect e.code == "bad-link"
    return false
  }

  true
}

fn ask_for_link(name: Str) {
  anonymous().send(Server.reset.send_link("{name}@example.com"))
}

fn still_invited(staff: TestClient) -> List<Text> {
  staff.send(Server.people.list()).filter(it => it.is_invited).map(it => it.name).sorted()
}

// Returns what the page then says, and waits for that to go.
fn change(office: BrowserTab, name: Str, choice: Str) -> List<Text> {
  office.click("Change {name}@example.com")
  office.click(choice)
  wait(3s)
  told = office.texts(css("[data-kind]"))
  wait(1m)
  told
}

test "disabling an admin ends the invitations that she sent, for good" {
  play(() => {
    ((ada, _), admin) = (invited("ada", :admin), signed_in("admin"))
    var codes = [invite(ada, "cy", :admin), invite(ada, "di", :manager)].list()
    codes.push(invite(ada, "ed", :engineer))
    expect lets_in(invite(ada, "flo", :engineer))
    wait(11m)  // No second link is sent any sooner.
    before = checkpoint()
    ask_for_link("cy")
    codes.push(mailed_code("cy", before))

    office = admin.open_tab("/people")
    told = change(office, "ada", "Disable")
    expect not codes.any(code => lets_in(code))
    expect told == ["That ended 3 invitations."]
    expect office.texts(css("tbody td:first-child")).sorted() == ["Admin", "ada", "flo"]
    expect signed_in("flo").send(Server.account.me()).name == "flo"

    expect change(office, "ada", "Enable").is_empty()
    wait(11m)
    after = checkpoint()
    for name in ["cy", "di", "ed"] { ask_for_link(name) }
    wait(1m)
    expect after.outgoing_calls("MAIL").is_empty() and still_invited(admin).is_empty()

    fresh = invite(admin, "ed", :engineer)
    expect not codes.any(code => lets_in(code))
    expect lets_in(fresh) and signed_in("ed").send(Server.account.me()).role is :engineer
  })
}

test "demoting an admin ends just the invitations that a manager couldn't send" {
  play(() => {
    ((ada, _), (maya, _)) = (invited("ada", :admin), invited("maya", :manager))
    codes = [invite(ada, "cy", :admin), invite(ada, "di", :manager), invite(maya, "gus", :engineer)]
    _ = invite(ada, "ed", :engineer)
    _ = ada.send(Server.people.set_role(id_of(ada, "gus"), :admin))
    kill()
    start([])

    office = signed_in("admin").open_tab("/people")
    told = change(office, "ada", "Make manager")
    expect still_invited(maya) == ["ed"] and not codes.any(code => lets_in(code))
    expect told == ["That ended 3 invitations."]

    mayas = invite(maya, "ed", :engineer)
    expect change(office, "ada", "Disable").is_empty()
    expect lets_in(mayas)
  })
}
