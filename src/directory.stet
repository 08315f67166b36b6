// The list of accounts that staff see, and its search.
import text_search
import unicode
import server/backend { Request, Staff }
import server/members { Member }
import ./access
import ./roles { Role }
import ./state { database }

pub data Person {
  key id: Text,
  name: Text,
  email: Text,
  role: Role,
  is_invited: Bool,
  is_disabled: Bool,
  may_change: Bool,
}

// `team` is the staff, the admins and the people who've been invited.
pub type Group = everyone | team

// `next` is what to pass as `after` for the following page, if there is one.
pub data PeoplePage { people: List<Person>, next: Text? }

const page_size = 50

// The newest come first. `search` is any part of a name or an address.
pub fn list(staff: Staff, request: Request, search: Str, group: Group, after: Str) -> PeoplePage {
  (accounts, wanted) = (database.members(), text_search.fold(unicode.trim(search)))
  database.read(request, db => {
    // Every account has a name, and later ids sort after earlier ones.
    page = db.names.all().reversed().page(after, page_size, (id, name) => {
      member = try accounts.get(id)
      if not (is_in(group, member) and (has(name, wanted) or has(member.name, wanted))) {
        return none
      }

      Person {
        id,
        name,
        email: member.name,
        role: roles.with_rank(member.role),
        is_invited: member.invited,
        is_disabled: member.disabled,
        may_change: access.may_change_account(staff.id, staff.role, member),
      }
    })

    PeoplePage { people: page.items, next: page.next }
  })
}

fn is_in(group: Group, member: Member) -> Bool {
  group is :everyone or member.invited or member.role >= Role.staff.rank()
}

fn has(text: Str, folded: Str) -> Bool { text_search.fold(text).contains(folded) }
