import calls { Edit }
import server/scenarios { TestClient, anonymous, checkpoint, kill, start, wait }
import ./account { mailed_code, signed_in }
import ./main { play }
import ./people
import ./reset

with scenarios

pub fn named(name: Str) -> Name { Name.of(name) else panic("that isn't a name") }

// Each name has a number of its own, so that a test notices if the wrong one is shown.
pub fn phone_of(name: Str) -> Phone {
  code = name.bytes.sum(byte => Int(byte)) * 37 % 10_000
  Phone.of("021 555 {code.zero_pad(4)}") else panic("that's a phone number")
}

// Adds someone who has no account, and returns their id.
pub fn phone_only(leader: TestClient, name: Str) -> Text {
  leader.send(Server.people.add(named(name), phone_of(name), none))
}

// Returns someone whom the admin has invited, and their id.
pub fn invited(name: Str, role: Role = :member) -> (TestClient, Text) {
  (admin, since) = (signed_in("admin"), checkpoint())
  login = name.cut(' ').0.lower_ascii()
  id = admin.send(Server.people.add(named(name), phone_of(name), "{login}@example.com"))
  anonymous().send(Server.reset.set_password(mailed_code(login, since), "a-password"))
  if role is not :member { admin.send(Server.people.set_role(id, role)) }
  (signed_in(login), id)
}

fn entry_of(leader: TestClient, name: Str) -> Entry {
  everyone = leader.send(Server.people.list())
  copy (everyone.first_where(it => it.details.name == name) else panic("not listed"))
}

test "an admin makes someone a leader, demotes them, and records that they've left" {
  play(() => {
    ((ann, id), admin) = (invited("ann", :leader), signed_in("admin"))
    expect ann.send(Server.people.list()).size == 2
    admin.send(Server.people.set_role(id, :member))
    expect ann.send(Server.people.list()) fails e and e.kind is :forbidden
    admin.send(Server.people.set_left(id, true))
    expect ann.send(Server.account.me()) fails e and e.kind is :signed_out
    admin.send(Server.people.set_left(id, false))
    expect signed_in("ann").send(Server.account.me()).details.name == "ann"
  })
}

test "a leader can't give a role, or remove their equals or an admin" {
  play(() => {
    ((ann, _), _) = (invited("ann", :leader), invited("bo", :leader))
    for entry in ann.send(Server.people.list()) {
      expect not entry.may_manage
      expect ann.send(Server.people.set_left(entry.id, true)) fails e and e.kind is :forbidden
    }

    (_, cy_id) = invited("cy")
    expect ann.send(Server.people.set_role(cy_id, :leader)) fails e and e.kind is :forbidden
  })
}

test "an admin can remove another, even the first, but not themselves" {
  play(() => {
    ((ann, ann_id), first) = (invited("ann", :admin), signed_in("admin"))
    ann.send(Server.people.set_left(entry_of(ann, "Admin").id, true))
    expect first.send(Server.people.list()) fails e and e.kind is :signed_out
    expect ann.send(Server.people.set_left(ann_id, true)) fails e and e.kind is :forbidden
  })
}

test "a phone-only member can be invited later, and only the newest link works" {
  play(() => {
    (admin, since) = (signed_in("admin"), checkpoint())
    id = phone_only(admin, "ann")
    expect entry_of(admin, "ann").standing is :phone_only
    admin.send(Server.people.invite(id, "typo@example.com"))
    wrong_link = mailed_code("typo", since)
    admin.send(Server.people.invite(id, "ann@example.com"))
    expect entry_of(admin, "ann").standing is :invited
    expect anonymous().send(Server.reset.set_password(wrong_link, "a-password")) fails _

    anonymous().send(Server.reset.set_password(mailed_code("ann", since), "a-password"))
    expect signed_in("ann").send(Server.account.me()).id == id
    expect admin.send(Server.people.invite(id, "thief@example.com")) fails e
      and e.message == "ann can already sign in."
  })
}

test "a leader who is sent a new invitation is still a leader" {
  play(() => {
    admin = signed_in("admin")
    id = admin.send(Server.people.add("Zoe", "021 555 0001", "zoe@example.com"))
    admin.send(Server.people.set_role(id, :leader))
    wait(240h)  // The first link has expired.
    since = checkpoint()
    admin.send(Server.people.invite(id, "zoe@example.com"))
    anonymous().send(Server.reset.set_password(mailed_code("zoe", since), "a-password"))
    expect signed_in("zoe").send(Server.account.me()).role is :leader
  })
}

type RollChange = give(Role) | invite(is_new_address: Bool) | leave | rejoin | renumber
type RollChanges = List<(Bool, RollChange)> where it.size <= 8

test "a role only changes when an admin gives another, and a leader can't take over a higher one" (
  first_role: Role,
  changes: RollChanges,
) {
  set_time_limit(2m)
  play(() => {
    (admin, lee) = (signed_in("admin"), invited("Lee", :leader).0)
    id = admin.send(Server.people.add("Zoe", "021 555 0001", "zoe@example.com"))
    admin.send(Server.people.set_role(id, first_role))
    var role = first_role
    for step, (is_admin, change) in changes {
      was = entry_of(admin, "Zoe")
      client = if is_admin { copy admin } else { copy lee }
      reply = match change {
        :give(given) => client.post_call(Server.people.set_role(id, given))
        :invite(is_new_address) => {
          email: Text = if is_new_address { "zoe{step}@example.com" } else { was.email else "" }
          client.post_call(Server.people.invite(id, email))
        }
        :leave => client.post_call(Server.people.set_left(id, true))
        :rejoin => client.post_call(Server.people.set_left(id, false))
        :renumber => {
          details = Details { ..was.details, phone: phone_of("{step}") }
          client.post_call(Server.people.update(id, Edit.of(was.details, details)))
        }
      }

      expect reply.status() is 200 | 400 | 403
      if change is :give(given) and is_admin { role = given }

      now = entry_of(admin, "Zoe")
      expect now.role == role
      if not is_admin and role is not :member { expect now.email == was.email }
    }
  })
}

test "two people on the roll can't have the same name or the same address" {
  play(() => {
    admin = signed_in("admin")
    id = admin.send(Server.people.add("Ann Lee", "021 555 0001", "ann@example.com"))
    expect admin.send(Server.people.add("ann lee", "021 555 0002", none)) fails e
      and e.message == "ann lee is already on the roll."
    expect admin.send(Server.people.add("Bo", "021 555 0002", "ANN@example.com")) fails e
      and e.message == "Someone else on the roll has the address ANN@example.com."

    details = entry_of(admin, "Ann Lee").details
    renaming = Edit.of(details, Details { ..details, name: "Admin" })
    expect admin.send(Server.people.update(id, renaming)) fails e
      and e.message == "Admin is already on the roll."
    expect admin.send(Server.people.list()).size == 2
  })
}

test "an admin who is added to take over isn't given a name that's on the roll" {
  play(() => {
    for login in ["second", "third"] {
      kill()
      start(["ADMIN_EMAIL={login}@example.com"])
    }

    everyone = signed_in("third").send(Server.people.list())
    expect everyone.map(it => it.details.name) == ["Admin", "Admin 2", "Admin 3"]
  })
}
