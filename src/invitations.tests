// What becomes of an invitation when its sender is disabled or demoted.
import server/scenarios { TestClient, anonymous, checkpoint, kill, start }
import ./account { joined, mailed_code, signed_in }
import ./main { play }
import ./people { Person, id_of, invited }
import ./reset
import ./roles { Role }

with scenarios

// Returns the code in their link.
fn invite(sender: TestClient, name: Str, role: Role) -> Text {
  since = checkpoint()
  sender.send(Server.people.invite(name, "{name}@example.com", role))
  mailed_code(name, since)
}

// Returns whether the link worked.
fn accept(code: Str) -> Bool {
  anonymous().send(Server.reset.set_password(code, "a-password")) catch refusal {
    expect refusal.code == "bad_code"
    return false
  }

  true
}

fn row_of(name: Str) -> Person? {
  signed_in("admin").send(Server.people.list("{name}@example.com")).people.first()
}

test "disabling an admin deletes their unused invitations, and nobody else's" {
  play(() => {
    (admin, (mal, mal_id)) = (signed_in("admin"), invited("mal", :admin))
    (idas, _) = (invite(mal, "ida", :admin), invite(mal, "jo", :member))
    expect accept(invite(mal, "kit", :staff))
    (lees, jos) = (invite(admin, "lee", :member), invite(admin, "jo", :member))
    admin.send(Server.people.set_disabled(mal_id, true))
    expect not accept(idas) and row_of("ida") is none
    kill()
    start([])
    expect not accept(idas) and row_of("ida") is none
    admin.send(Server.people.set_disabled(mal_id, false))
    expect not accept(idas) and row_of("ida") is none

    _ = joined("ida")
    expect row_of("ida")?.role == Role.member and row_of("kit")?.role == Role.staff
    expect accept(lees) and accept(jos)
  })
}

test "lowering a role deletes its unused invitations, and raising one doesn't" {
  play(() => {
    (admin, (mal, mal_id), (sam, sam_id)) =
      (signed_in("admin"), invited("mal", :admin), invited("sam", :staff))
    (idas, jos) = (invite(mal, "ida", :admin), invite(sam, "jo", :member))
    admin.send(Server.people.set_role(mal_id, :staff))
    admin.send(Server.people.set_role(sam_id, :admin))
    expect not accept(idas) and accept(jos)
  })
}
