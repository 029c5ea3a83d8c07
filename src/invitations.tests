// An invitation lasts only while whoever last sent it is neither disabled nor demoted.
import random
import tasks
import test_tabs { css }
import server/scenarios { TestClient, anonymous, checkpoint, wait }
import ./account { mailed_code, signed_in }
import ./cold_store { refusal }
import ./main { play }
import ./people { id_of, invited }
import ./reset
import ./roles { Role }

with scenarios, test_tabs

// Returns the code in their link.
fn invite(sender: TestClient, name: Str, role: Role) -> Text {
  since = checkpoint()
  sender.send(Server.people.invite(name, "{name}@example.com", role))
  mailed_code(name, since)
}

fn is_accepted(code: Str) -> Bool {
  anonymous().post_call(Server.reset.set_password(code, "a-password")).status() < 300
}

test "an admin's unused invitations go when she's disabled or demoted, and nothing else does" {
  play(() => {
    (admin, (eve, eve_id)) = (signed_in("admin"), invited("eve", :admin))
    mals = invite(eve, "mal", :admin)
    expect is_accepted(invite(eve, "di", :planner))
    cys = invite(admin, "cy", :planner)
    office = admin.open_tab("/people")
    office.click(
      each(
        "Disable eve@example.com",
        "Make eve@example.com a floor manager",
        "Make eve@example.com a planner",
      )
    )
    expect not office.has_text(css("main"), "mal@example.com") and not is_accepted(mals)

    wait(11m)  // Nobody is sent a second link any sooner.
    since = checkpoint()
    anonymous().send(Server.reset.send_link("mal@example.com"))
    wait(1m)
    expect since.outgoing_calls("MAIL").is_empty()

    admin.send(Server.people.set_disabled(eve_id, false))
    admin.send(Server.people.set_role(eve_id, :admin))
    expect not is_accepted(mals) and is_accepted(invite(admin, "mal", :planner))
    expect signed_in("di").send(Server.account.my_name()) == "di" and is_accepted(cys)
  })
}

test "an invitation outlasts its sender's promotion, but not her return to her old role" {
  play(() => {
    (admin, (flo, _)) = (signed_in("admin"), invited("flo", :manager))
    code = invite(flo, "mal", :planner)
    office = admin.open_tab("/people")
    office.click("Make flo@example.com an admin")
    expect office.has_text(css("main"), "Admin · flo@example.com")
    expect office.has_text(css("main"), "mal@example.com")

    wait(1s)
    office.click("Make flo@example.com a floor manager")
    expect not office.has_text(css("main"), "mal@example.com")
    expect refusal(anonymous(), Server.reset.set_password(code, "a-password"))
      == "This link has been used or has expired."
  })
}

test "an invitation that races with its sender's being disabled or demoted doesn't outlast that" {
  play(() => {
    (admin, (eve, eve_id)) = (signed_in("admin"), invited("eve", :admin))
    ending =
      each(Server.people.set_disabled(eve_id, true), Server.people.set_role(eve_id, :planner))
    inviting = Server.people.invite("mal", "mal@example.com", :admin)
    first = each(0, 1)
    simulate(only: [], () => {
      _ = tasks.map_index(2, i => if i == first {
        eve.post_call(inviting)
      } else {
        admin.post_call(ending)
      })

      expect admin.send(Server.people.list()).map(it => it.name) == ["Admin", "eve"]
    })
  })
}

// Someone whom People should list. They have a sender and a code until they've accepted.
data Listed {
  name: Text,
  role: Role,
  is_disabled: Bool = false,
  sender: Text? = none,
  code: Text = "",
}

fn as_shown(everyone: [Listed]) -> List<(Text, Bool)> {
  everyone.map(it => ("{it.name}@example.com", it.sender is not none)).sorted()
}

test "whatever staff do, just the invitations whose last sender has since lost rank or access end" {
  set_time_limit(3m)
  play(() => {
    var rng = random.new(each(0..12)), codes = List<Text>()
    admin = signed_in("admin")
    var everyone: List<Listed> = [Listed { name: "admin", role: :admin }]
    for (name, role) in [("eve", Role.admin), ("flo", Role.admin), ("gus", Role.manager)] {
      _ = invited(name, role)
      everyone.push(Listed { name, role })
    }

    for _ in 0..40 {
      staff =
        everyone.filter(it => it.sender is none and not it.is_disabled and it.role != :planner)
      (actor, role) = (copy staff[rng.below(staff.size)], Role.all[rng.below(3)])
      i = rng.between(1, everyone.size - 1)
      target = copy everyone[i]
      (client, id) = (signed_in(actor.name), id_of(admin, target.name))
      outranks = actor.role is :admin or target.role is :planner
      match rng.below(8) {
        0..=3 => {
          name = "new{rng.below(5)}"
          was = everyone.first_where(it => it.name == name)
          if was is some(it) and (it.sender is none or it.is_disabled) { continue }
          if actor.role is not :admin and (was?.role else Role.planner) != :planner { continue }
          given = if actor.role is :admin { role } else { Role.planner }
          code = invite(client, name, given)
          codes.push(code)
          everyone.retain(it => it.name != name)
          everyone.push(Listed { name, role: given, sender: actor.name, code })
        }
        4 if target.sender is not none and not target.is_disabled and target.code != "" => {
          expect is_accepted(target.code)
          everyone[i] = Listed { name: target.name, role: target.role }
        }
        5 | 6 if actor.role is :admin and actor != target => {
          client.send(Server.people.set_role(id, role))
          everyone[i].role = role
          if role.rank() < target.role.rank() { everyone.retain(it => it.sender != target.name) }
        }
        7 if outranks and actor != target => {
          client.send(Server.people.set_disabled(id, not target.is_disabled))
          everyone[i] = Listed { ..target, is_disabled: not target.is_disabled, code: "" }
          if not target.is_disabled { everyone.retain(it => it.sender != target.name) }
        }
        else => {}
      }

      expect admin.send(Server.people.list()).map(it => (it.email, it.is_invited)).sorted()
        == as_shown(everyone)
    }

    for code in codes {
      expect is_accepted(code) == everyone.any(it => it.code == code)
    }
  })
}
