// Backers and the factory know a version by its name, so none may look blank, and no two alike.
import calls
import unicode
import ../share/offer { Offer }

// This isn't a rule of the name's type, since an earlier release's offers have to stay readable.
pub fn check(offer: Offer) {
  claim if succeeds { offer.versions.all_distinct(version => version.name) }

  names = offer.versions.map(version => unicode.name_key(as_it_reads(version.name)))
  for position, name in names {
    field = "versions[{position}].name"

    // This gives the number, since the form that launches a draft has no such field.
    if flaw_in(offer.versions[position].name) is some(flaw) {
      fail calls.invalid("Version {position + 1}'s name has {flaw}", field: field)
    }

    if names[..position].has(name) {
      fail calls.invalid("Another version has this name.", field: field)
    }
  }
}

fn flaw_in(name: Str) -> Text? {
  for letter in name.chars {
    if misleading_kind(letter) is some(kind) {
      return "{kind} (U+{Int(letter).hex(4).upper_ascii()}). Type it again without that."
    }
  }

  if as_it_reads(name).is_blank() { "nothing visible." } else { none }
}

// These can look like a space or like nothing, or turn the letters round.
table misleading_kind(letter: Char) -> Str? {
  '\u{2800}'               => "a blank Braille cell"
  '\u{115f}' or '\u{1160}' or '\u{3164}' or '\u{ffa0}' => "a Hangul filler"
  '\u{202d}' or '\u{202e}' => "a direction override"
  else                     => none
}

// A page shows any run of spaces as one, and some characters not at all.
fn as_it_reads(name: Str) -> Text {
  var shown = ""
  for letter in name.chars {
    if letter.is_space() {
      if not shown.ends_with(" ") { shown.push(' ') }
    } else if not is_unseen(letter) {
      shown.push_char(letter)
    }
  }

  shown
}

// Unicode doesn't count the last few as ignorable, but they're only marks for other programs, and a
// note with no head.
fn is_unseen(letter: Char) -> Bool {
  letter.is_unsafe_to_print()
    or unicode.is_default_ignorable(letter)
    or letter is '\u{fff9}'..='\u{fffc}' | '\u{1d159}'
}
