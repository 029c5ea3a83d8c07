// An invitation lasts only while whoever last sent it is neither disabled nor demoted.
import test_tabs { css }
import server/scenarios { TestClient, anonymous, checkpoint, wait }
import ./account { mailed_code, signed_in }
import ./main { play }
import ./people { invited }
import ./reset
import ./roles { Role }

with scenarios, test_tabs

// Returns the code in their link.
fn invite(sender: TestClient, name: Str, role: Role) -> Text {
  since = checkpoint()
  sender.send(Server.people.invite(name, "{name}@example.com", role))
  mailed_code(name, since)
}

fn is_accepted(code: Str) -> Bool {
  anonymous().post_call(Server.reset.set_password(code, "a-password")).status() < 300
}

test "an admin's unused invitations go when she's disabled or demoted, and nothing else does" {
  play(() => {
    (admin, (eve, eve_id)) = (signed_in("admin"), invited("eve", :admin))
    mals = invite(eve, "mal", :admin)
    expect is_accepted(invite(eve, "di", :planner))
    cys = invite(admin, "cy", :planner)
    office = admin.open_tab("/people")
    office.click(
      each(
        "Disable eve@example.com",
        "Make eve@example.com a floor manager",
        "Make eve@example.com a planner",
      )
    )
    expect not office.has_text(css("main"), "mal@example.com") and not is_accepted(mals)

    wait(11m)  // Nobody is sent a second link any sooner.
    since = checkpoint()
    anonymous().send(Server.reset.send_link("mal@example.com"))
    wait(1m)
    expect since.outgoing_calls("MAIL").is_empty()

    admin.send(Server.people.set_disabled(eve_id, false))
    admin.send(Server.people.set_role(eve_id, :admin))
    expect not is_accepted(mals) and is_accepted(invite(admin, "mal", :planner))
    expect signed_in("di").send(Server.account.my_name()) == "di" and is_accepted(cys)
  })
}
