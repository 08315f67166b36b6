// What becomes of an invitation when its sender is disabled or demoted.
import tasks
import server/scenarios { TestClient, anonymous, kill, start }
import ./directory { Person }
import ./main { play }
import ./people
import ./reset
import ./roles { Role }
import ./samples { accept, id_of, invite, invited, joined, signed_in }

with scenarios

fn row_of(name: Str) -> Person? {
  signed_in("admin").send(Server.people.list("{name}@example.com")).people.first()
}

test "disabling an admin deletes their unused invitations, and nobody else's" {
  play(() => {
    (admin, (mal, mal_id)) = (signed_in("admin"), invited("mal", :admin))
    (idas, _) = (invite(mal, "ida", :admin), invite(mal, "jo", :member))
    expect accept(invite(mal, "kit", :staff))
    (lees, jos) = (invite(admin, "lee", :member), invite(admin, "jo", :member))
    admin.send(Server.people.set_disabled(mal_id, true))
    expect not accept(idas) and row_of("ida") is none
    kill()
    start([])
    expect not accept(idas) and row_of("ida") is none
    admin.send(Server.people.set_disabled(mal_id, false))
    expect not accept(idas) and row_of("ida") is none

    _ = joined("ida")
    expect row_of("ida")?.role == Role.member and row_of("kit")?.role == Role.staff
    expect accept(lees) and accept(jos)
  })
}

test "lowering a role deletes its unused invitations, and raising one doesn't" {
  play(() => {
    (admin, (mal, mal_id), (sam, sam_id)) =
      (signed_in("admin"), invited("mal", :admin), invited("sam", :staff))
    (idas, jos) = (invite(mal, "ida", :admin), invite(sam, "jo", :member))
    admin.send(Server.people.set_role(mal_id, :staff))
    admin.send(Server.people.set_role(sam_id, :admin))
    expect not accept(idas) and accept(jos)
  })
}

test "an account is never disabled or demoted without its invitations, even if the server crashes" {
  play(() => {
    (admin, (mal, mal_id)) = (signed_in("admin"), invited("mal", :admin))
    codes = [invite(mal, "ida", :admin), invite(mal, "jo", :member)]
    removing =
      each(Server.people.set_disabled(mal_id, true), Server.people.set_role(mal_id, :staff))
    _ = simulate(() => admin.post_call(removing))
    is_removed = row_of("mal") is some(row) and (row.is_disabled or row.role is :staff)
    for code in codes { expect accept(code) == not is_removed }
  })
}

test "an invitation that's sent as its sender is disabled or demoted isn't left" {
  play(() => {
    (admin, (mal, mal_id)) = (signed_in("admin"), invited("mal", :admin))

    // A slow request is let in before he's removed, and ends afterward.
    sender = if each(false, true) { mal.with_slow_body(2s) } else { mal }
    both = [
      sender.new_call(Server.people.invite("ida", "ida@example.com", :admin)),
      admin.new_call(
        each(Server.people.set_disabled(mal_id, true), Server.people.set_role(mal_id, :staff))
      ),
    ]

    replies = simulate(only: [], () => tasks.map_index(2, i => both[i].send()))
    expect replies[1].status() == 200 and row_of("ida") is none
  })
}

test "an invitation that's accepted as its sender is disabled either stays or is refused" {
  play(() => {
    (admin, (mal, mal_id)) = (signed_in("admin"), invited("mal", :admin))
    both = [
      anonymous().new_call(Server.reset.set_password(invite(mal, "ida", :admin), "a-password")),
      admin.new_call(Server.people.set_disabled(mal_id, true)),
    ]

    replies = simulate(only: [], () => tasks.map_index(2, i => both[i].send()))
    expect replies[1].status() == 200
    expect (row_of("ida") is not none) == (replies[0].status() == 200)
  })
}

// ## Against a plain model

// Mal and Sam have accounts from the start. The first admin makes every change but an invitation.
type Name = mal | sam | ida | jo
type Guest = ida | jo

type Step =
  | invite(sender: Name, Guest, Role)
  | admin_invites(Guest)
  | accept(Guest)
  | set_role(Name, Role)
  | set_disabled(Name, Bool)
  | delete(Guest)
  | crash

type Steps = List<Step> where it.size <= 8

// It has a `sender` while its invitation is unused, and a `code` while its link works.
data Account { role: Role, is_disabled: Bool = false, sender: Text? = none, code: Text? = none }

data Model { accounts: Map<Text, Account>, all_codes: List<Text> = [] }

fn Model.invite(edit self, sender: Str, name: Str, role: Role) {
  from = @accounts.get(sender) else return
  if from.is_disabled or from.sender is not none { return }  // They can't sign in.
  may_give = from.role is :admin or (from.role is :staff and role is :member)
  is_free = @accounts.get(name).map(was => {
    was.sender is not none and not was.is_disabled and (from.role is :admin or was.role is :member)
  }) else true

  if not (may_give and is_free) {
    expect invite(signed_in(sender), name, role) fails _
    return
  }

  code = invite(signed_in(sender), name, role)
  @all_codes.push(code)
  @accounts[name] = Account { role, sender, code }
}

fn Model.take_step(edit self, step: Step, admin: TestClient) {
  match step {
    :invite(sender, guest, role) => @invite(sender.name, guest.name, role)
    :admin_invites(guest) => @invite("admin", guest.name, :member)
    :accept(guest) => if edit @accounts.get(guest.name) is some(account) {
      if account.code.take() is some(code) {
        expect accept(code)
        account.sender = none
      }
    }
    :set_role(who, role) => if edit @accounts.get(who.name) is some(account) {
      admin.send(Server.people.set_role(id_of(admin, who.name), role))
      is_lower = role.rank() < account.role.rank()
      account.role = role
      if is_lower { @accounts.retain((_, other) => other.sender != who.name) }
    }
    :set_disabled(who, is_disabled) => if edit @accounts.get(who.name) is some(account) {
      admin.send(Server.people.set_disabled(id_of(admin, who.name), is_disabled))
      account.is_disabled = is_disabled
      if is_disabled {
        account.code = none
        @accounts.retain((_, other) => other.sender != who.name)
      }
    }
    :delete(guest) => if @accounts.get(guest.name)?.sender is not none {
      admin.send(Server.people.withdraw(id_of(admin, guest.name)))
      _ = @accounts.swap_remove(guest.name)
    }
    :crash => {
      kill()
      start([])
    }
  }
}

test "the accounts and the links that work agree with a plain model" (steps: Steps) {
  set_time_limit(5m)
  play(() => {
    (admin, _, _) = (signed_in("admin"), invited("mal", :admin), invited("sam", :staff))
    var model = Model { accounts: Map() }
    for (name, role) in [("admin", Role.admin), ("mal", Role.admin), ("sam", Role.staff)] {
      model.accounts[name] = Account { role }
    }

    // Few generated runs would have an invitation to lose without these.
    model.invite("mal", "ida", :admin)
    model.invite("sam", "jo", :member)
    for step in steps {
      model.take_step(step, admin)
      listed = admin.send(Server.people.list()).people
      expect listed.size == model.accounts.size
      for person in listed {
        expect model.accounts.get(person.email.cut('@').0) is some(account)
          and (person.role, person.is_disabled) == (account.role, account.is_disabled)
          and person.is_invited == (account.sender is not none)
      }
    }

    for code in model.all_codes {
      expect accept(code) == model.accounts.any((_, account) => account.code == code)
    }
  })
}
