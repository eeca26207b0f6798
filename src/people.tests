import test_tabs { open_tab }
import server/scenarios { TestClient, anonymous, checkpoint, kill, start, stored_rows, wait }
import ./account { mailed_code, signed_in }
import ./chamber { refusal }
import ./main { play }
import ./people
import ./reset
import ./roles { Role }

// Returns someone whom the admin has invited, and their account's id.
pub fn invited(name: Str, role: Role = :resident) -> (TestClient, Text) {
  admin = signed_in("admin")
  expect can_accept(invite_code(admin, name, role))
  (signed_in(name), id_of(admin, name))
}

// Invites someone, and returns the code in their link.
pub fn invite_code(staff: TestClient, name: Str, role: Role) -> Text {
  since = checkpoint()
  staff.send(Server.people.invite(name, "{name}@example.com", role))
  mailed_code(name, since)
}

fn can_accept(code: Str) -> Bool {
  refusal(anonymous(), Server.reset.set_password(code, "a-password")) == ""
}

fn id_of(staff: TestClient, name: Str) -> Text {
  everyone = staff.send(Server.people.list())
  copy (everyone.first_where(it => it.email == "{name}@example.com") else panic("not listed")).id
}

test "an admin invites someone as a clerk, demotes them, and disables them"
    with scenarios, test_tabs {
  play(() => {
    (office, since) = (signed_in("admin").open_tab("/account"), checkpoint())
    office.click("People")
    office.type("Their name", "ann")
    office.type("Their email", "ann@example.com")
    office.type("Their role", "clerk")
    office.click("Invite")
    anonymous().send(Server.reset.set_password(mailed_code("ann", since), "a-password"))

    ann = signed_in("ann")
    expect ann.send(Server.people.list()).size == 2
    office.click("Make ann@example.com resident")
    expect ann.send(Server.people.list()) fails e and e.kind is :forbidden
    office.click("Disable ann@example.com")
    expect ann.send(Server.people.list()) fails e and e.kind is :signed_out
  })
}

test "clerks can't give a role, or change their equals or an admin" with scenarios {
  play(() => {
    ((ann, _), _) = (invited("ann", :clerk), invited("bo", :clerk))
    inviting = Server.people.invite("cy", "cy@example.com", :clerk)
    expect ann.send(inviting) fails e and e.kind is :forbidden
    for person in ann.send(Server.people.list()) {
      expect ann.send(Server.people.set_disabled(person.id, true)) fails e and e.kind is :forbidden
    }
  })
}

test "an admin can disable another, even the first, but not themselves" with scenarios {
  play(() => {
    ((ann, ann_id), first) = (invited("ann", :admin), signed_in("admin"))
    _ = ann.send(Server.people.set_disabled(id_of(ann, "admin"), true))
    expect first.send(Server.people.list()) fails e and e.kind is :signed_out
    expect ann.send(Server.people.set_disabled(ann_id, true)) fails e and e.kind is :forbidden
  })
}

test "disabling or demoting an admin ends the invitations to be a clerk or an admin"
    with scenarios, test_tabs {
  play(() => {
    (admin, (max, max_id)) = (signed_in("admin"), invited("max", :admin))
    codes = [
      invite_code(max, "first", :admin),
      invite_code(max, "second", :resident),
      invite_code(max, "third", :resident),
      invite_code(admin, "fourth", :clerk),
    ]

    _ = max.send(Server.people.set_role(id_of(max, "third"), :clerk))
    office = admin.open_tab("/people")
    office.click(each("Disable max@example.com", "Make max@example.com clerk"))
    told = office.screen()

    kill()
    start([])
    _ = admin.send(Server.people.set_disabled(max_id, false))
    expect codes.map(code => can_accept(code)) == [false, true, false, false]
    expect told.contains("3 invitations to be a clerk or an admin ended.")

    again = invite_code(admin, "fourth", :clerk)
    expect not can_accept(codes[3]) and can_accept(again)
    expect signed_in("fourth").send(Server.people.list()).map(it => "{it.name} {it.role.name}")[2..]
      == ["second resident", "fourth clerk"]
  })
}

test "disabling a clerk, a resident or an invitee ends nobody else's invitation" with scenarios {
  play(() => {
    admin = signed_in("admin")
    _ = (invited("ann", :clerk), invited("bo"), invite_code(admin, "cy", :admin))
    code = invite_code(admin, "di", :admin)
    for name in ["ann", "bo", "cy"] {
      expect admin.send(Server.people.set_disabled(id_of(admin, name), true)) is none
    }

    expect admin.send(Server.people.set_role(id_of(admin, "cy"), :resident)) is none
    expect can_accept(code)
  })
}

test "an invitation that's disabled is ended too, and a lost reply still has the count"
    with scenarios, test_tabs {
  play(() => {
    (admin, _) = (signed_in("admin"), invited("max", :admin))
    _ = invite_code(admin, "ann", :admin)
    _ = admin.send(Server.people.set_disabled(id_of(admin, "ann"), true))
    office = admin.open_tab("/people")
    office.set_network(:lost_reply(1))
    office.click("Disable max@example.com")
    wait(20s)
    expect office.is_visible("1 invitation to be a clerk or an admin ended.")
    expect admin.send(Server.people.list()).size == 2 and stored_rows("names").size == 2
  })
}

// ## Generated changes to accounts

type Seat = Int where 0 <= it < 4

type Step = invite(Seat, Role) | accept(Seat) | set_role(Seat, Role) | disable(Seat) | enable(Seat)

// This goes by the People screen before and after, whichever call made the change.
fn is_ousted(was: Person, after: [Person]) -> Bool {
  now = after.first_where(it => it.id == was.id) else return false
  was.role is :admin
    and not was.is_invited
    and (now.role is not :admin or (now.is_disabled and not was.is_disabled))
}

test "staff invitations end exactly when an admin is ousted, and no other ever does" (
  steps: [Step; 12],
) with scenarios {
  set_time_limit(5m)
  play(() => {
    (admin, (first, _)) = (signed_in("admin"), invited("seat-0", :admin))
    var codes: List<Text> = [""]
    for seat, role in Role.all { codes.push(invite_code(first, "seat-{seat + 1}", role)) }

    for step in steps {
      before = admin.send(Server.people.list())
      (:invite(seat, _) | :accept(seat) | :set_role(seat, _) | :disable(seat) | :enable(seat)) =
        step
      name: Text = "seat-{seat}"
      person = before.first_where(it => it.name == name)
      match (step, person) {
        (:invite(_, role), none) => codes[seat] = invite_code(admin, name, role)
        (:accept(_), _) => {
          expect can_accept(codes[seat]) == (person is not none and codes[seat] != "")
          codes[seat] = ""
        }
        (:set_role(_, role), some(it)) => _ = admin.send(Server.people.set_role(it.id, role))
        (:disable(_), some(it)) => {
          _ = admin.send(Server.people.set_disabled(it.id, true))
          codes[seat] = ""
        }
        (:enable(_), some(it)) => _ = admin.send(Server.people.set_disabled(it.id, false))
        else => {}
      }

      after = admin.send(Server.people.list())
      has_ousted = before.any(it => is_ousted(it, after))
      expect after.filter(it => it.name != name) == before.filter(it => {
        it.name != name and not (has_ousted and it.is_invited and it.role is not :resident)
      })
    }
  })
}
