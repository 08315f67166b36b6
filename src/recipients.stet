// Who gets which version, for a campaign's creator. There can be too many backers for a request to
// hold all their names and addresses. So it holds their ids, and looks up the rest a few at a time.
import fields
import text_search
import extra/data_table { Query, ServerPage, Sort }
import extra/text_order
import server/backend { User }
import ../share/offer { Offer }
import ./access
import ./account
import ./backers
import ./facts
import ./right_order
import ./state { State }
import ./validity

pub data Recipient { key id: Text, name: Text, email: Text, version: Text }

pub Recipient is fields.Fields

// A backer who matches a query, and where they come in its order.
pub data Match { sort_key: Text, backer_id: Text }

// One page of those who match the query's search and its filter by version.
export query page(user: User, db: State, id: Text, query: Query) -> ServerPage<Recipient> {
  claim succeeds == right_order.is_theirs_to_see(db, user.id, id)
  claim if succeeds and validity.is_valid(db) {
    every backer in result.rows { right_order.says_what_they_get(backer, db, id) }
  }

  claim if succeeds and validity.is_valid(db) and right_order.asks_for_all(query) {
    result.total == right_order.lucky_among(db, id, facts.backer_ids_in(db, id)).size
  }

  (offer, _) = access.own_counted_campaign(db, user.id, id)
  matching = matches(db, id, offer, backers.ids_of(db, id), query)
  found = query.page_of(ids_in_order(matching, query.order("name")))
  ServerPage { rows: among(db, user.id, id, found.rows), total: found.total, query: found.query }
}

// Those of these backers who get a version, in the same order.
pub fn among(db: State, user_id: Str, id: Str, backer_ids: [Text]) -> List<Recipient> {
  claim succeeds == right_order.is_theirs_to_see(db, user_id, id)
  claim if succeeds and validity.is_valid(db) {
    right_order.names_who_gets_which(result, db, id, backer_ids)
  }

  (offer, _) = access.own_counted_campaign(db, user_id, id)
  backer_ids.filter_map(backer_id => recipient(db, id, offer, backer_id))
}

// This and the next are only public for privacy_lemmas.stet. The claims in main.stet keep
// other routes from this one.
pub fn matches(db: State, id: Str, offer: Offer, backer_ids: [Text], query: Query) -> List<Match> {
  // With no search and no filter, it has each backer who gets a version once, and nobody else.
  claim if validity.is_valid(db) and right_order.asks_for_all(query) {
    result.map(it => it.backer_id) == right_order.lucky_among(db, id, backer_ids)
  }

  (words, versions) = (query.search_words(), query.filter_values("version"))
  field = query.order("name").field
  backer_ids.filter_map(backer_id => {
    match_of(try recipient(db, id, offer, backer_id), words, versions, field)
  })
}

pub fn ids_in_order(take found: List<Match>, order: Sort) -> List<Text> {
  claim is_permutation(result, (old found).map(it => it.backer_id))

  found.sort_by(it => it.sort_key[..])
  if order.is_descending { found.reverse() }
  found.map(it => copy it.backer_id)
}

fn match_of(backer: Recipient, words: [Text], versions: [Text], field: Str) -> Match? {
  claim if result is some(found) { found.backer_id == backer.id }
  claim if words.is_empty() and versions.is_empty() { result is not none }

  if not (versions.is_empty() or versions.has(backer.version)) { return none }
  if not words.is_empty() {
    row = text_search.fold("{backer.name} {backer.email} {backer.version}")
    if not words.all(word => row.contains(word)) { return none }
  }

  Match { sort_key: sort_key(backer, field), backer_id: backer.id }
}

// A sort holds a key for every backer. This is as long as a version's name can be.
const max_key_bytes = 160

fn sort_key(backer: Recipient, field: Str) -> Text {
  cell = match field {
    "email" => backer.email
    "version" => backer.version
    else => backer.name
  }

  Text(text_order.sort_key(cell.first_bytes(max_key_bytes)).first_bytes(max_key_bytes))
}

fn recipient(db: State, id: Str, offer: Offer, backer_id: Str) -> Recipient? {
  award = try access.award_of(db, id, backer_id)
  Recipient {
    id: backer_id,
    name: account.name_of(db, backer_id),
    email: award.email,
    version: offer.versions[award.version].name,
  }
}
