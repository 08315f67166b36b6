// The staff's list of accounts. For anyone else the query is refused, and they get the error page.
import calls { Seen }
import widgets/dialog
import widgets/toasts
import ../../src/account
import ../../src/directory { Group, Person }
import ../../src/people
import ../../src/roles { Role }
import ./layout { Field, NarrowLayout }

// The search and the page are in the address, so they stay through an action or a reload.
view PeopleScreen(
  edit search: Text = "",
  edit group: Group = :everyone,
  edit after: Text = "",
) at "/people" in NarrowLayout {
  live page = await Server.people.list(@search, @group, @after)
  live is_admin = await Server.account.is_admin()

  <title>"People"</title>
  <h1>"People"</h1>
  <div class="stack">
    <Field
      label="Search by name or address"
      type="search"
      autocomplete="off"
      value={@search}
      on.input={(@search, @after) = (value, "")}
    />
    <label>
      <input
        type="checkbox"
        checked={@group is :team}
        on.change={(@group, @after) = (if checked { :team } else { :everyone }, "")}
      />
      "Only staff, admins and people invited"
    </label>
  </div>
  if @page.people.is_empty() { <p class="empty">"No account matches."</p> }
  <ul class="list">
    for person in @page.people { <PersonRow person={person} is_admin={@is_admin}/> }
  </ul>
  <div class="row">
    if not @after.is_empty() {
      <a href="/people?search={@search}&group={@group.name}">"Back to the newest"</a>
    }
    if @page.next is some(next) {
      <a class="end" href="/people?search={@search}&group={@group.name}&after={next}">
        "Older accounts"
      </a>
    }
  </div>
  <h2>"Invite someone"</h2>
  <form
    class="card"
    on.submit={
      await Server.people.invite(form)
      form.reset()
    }
  >
    <Field label="Their name" name="name" required autocomplete="off"/>
    <Field label="Their email" name="email" type="email" required autocomplete="off"/>
    <label>
      "Their role"
      <select name="role">
        for role in Role.all.filter(it => @is_admin or it is :member) key role {
          <option value={role}>{role.name}</option>
        }
      </select>
    </label>
    if @is_admin {
      <p class="muted">"An admin can demote or disable any other admin, including you."</p>
    }
    <button class="primary">"Invite"</button>
  </form>
}

view PersonRow(person: Person, is_admin: Bool) {
  var stated_count: Int? = none  // how many rankings would be discarded, while that's being asked

  fn set_disabled(is_disabled: Bool) {
    if is_disabled and not await agrees_to_disable(person) { return }
    await Server.people.set_disabled(person.id, is_disabled)
  }

  fn ask_to_discard() {
    count = await Server.people.discard_count(person.id)
    if count > 0 {
      @stated_count = count
    } else {
      toasts.show("{person.email} has no rankings to discard in open campaigns.")
    }
  }

  action discard(count: Int) {
    skip if running

    @stated_count = none

    // allow(unchecked-edit): no refresh changes the number that the question stated.
    await Server.people.discard_rankings(person.id, Seen.of(count))
    toasts.show(
      "Discarded {count.with_noun("ranking", "rankings")} of {person.email}.",
      kind: :success,
    )
  }

  <li tabindex="-1">
    <div>
      "{person.name} ({person.email})"
      <small>
        {person.role.name}
        if person.is_invited { ", invited" }
      </small>
    </div>
    if person.may_change {
      for role in Role.all.filter(it => is_admin and it != person.role) key role {
        <button
          aria-label="Make {person.email} {role.name}"
          on.click={await Server.people.set_role(person.id, role)}
        >
          "Make {role.name}"
        </button>
      }
      verb = if person.is_disabled { "Enable" } else { "Disable" }
      <button
        aria-label="{verb} {person.email}"
        on.click={await set_disabled(not person.is_disabled)}
      >
        {verb}
      </button>
      if person.is_disabled {
        <button aria-label="Discard rankings of {person.email}" on.click={await ask_to_discard()}>
          "Discard rankings"
        </button>
      }
      if person.is_invited {
        <button
          aria-label="Delete {person.email}"
          on.click={await Server.people.withdraw(person.id)}
        >
          "Delete"
        </button>
      }
    }
    if @stated_count is some(count) {
      <DiscardQuestion
        email={person.email}
        count={count}
        on.agree={discard(count)}
        on.cancel={@stated_count = none}
      />
    }
  </li>
}

// The question of `dialog.confirm` would vanish with its button, if someone enabled the account.
view DiscardQuestion(email: Str, count: Int, on.agree, on.cancel) {
  <dialog.AlertDialog aria-label="Discard rankings?" on.close={on.cancel()}>
    <h2>"Discard the rankings of {email}?"</h2>
    <p class="muted">
      "Their {count.with_noun("ranking", "rankings")} in open campaigns will be deleted, and nobody will be emailed. Enabling the account won't undo that. Any in campaigns that have ended will stay."
    </p>
    <footer>
      <button on.click={on.cancel()}>"Cancel"</button>
      <button class="danger" on.click={on.agree()}>"Discard"</button>
    </footer>
  </dialog.AlertDialog>
}

// This only asks if there are campaigns to call off.
fn agrees_to_disable(person: Person) -> Bool {
  count = await Server.people.open_campaign_count(person.id)
  if count == 0 { return true }
  campaigns = count.with_noun("open campaign", "open campaigns")
  await dialog.confirm(
    "Disable {person.email}?",
    detail: "Their {campaigns} will be called off, and any backers will be emailed. Enabling the account won't undo that.",
    accept: "Disable and call off",
    is_destructive: true,
  )
}
