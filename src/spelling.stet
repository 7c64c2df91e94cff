// When two spellings mean the same person or matter. A hold that misses its target lets evidence be
// erased, so these err on the side of matching.
import text_search
import unicode

// Two names match if they share a key. Each mark may stand for nothing, as in "J.R.", or for a
// space, as in "Smith-Jones", so there's a key for each reading. One key that ignored spaces too
// would have to take "Amy" for "May", since the order of words is ignored.
pub fn name_keys(name: Str) -> List<Text> {
  // So every name matches itself.
  claim result.has(caseless_key(name))

  var keys: List<Text> = [caseless_key(name)]
  if not name.chars.any(is_mark) { return keys }
  for reading in readings(name) {
    key = caseless_key(reading)
    if not key.is_empty() { keys.push_unique(key) }
  }

  keys
}

// About how many characters `name_keys` has to go through. A ligature counts as all that it stands
// for.
pub fn matching_cost(name: Str) -> Int { unicode.nfkc(name).char_count() * readings(name).size }

// Each mark inside a word doubles a name's readings, so past this many they're all read alike.
const max_inner_marks = 8

fn readings(name: Str) -> List<Text> {
  pieces = split_at_inner_marks(name)
  if pieces.size > max_inner_marks + 1 { return [pieces.join(""), pieces.join(" ")] }
  var found: List<Text> = [pieces[0]]
  for piece in pieces[1..] {
    found = found.map(start => start + piece) + found.map(start => "{start} {piece}")
  }

  found
}

// Any other mark is dropped, since beside a space or at an end it reads the same either way.
fn split_at_inner_marks(name: Str) -> List<Text> {
  claim result.size >= 1

  var pieces = List<Text>(), piece = "", is_in_word = false, is_after_mark = false
  for c in name.chars {
    if not is_mark(c) {
      if is_after_mark and is_in_word and not c.is_space() { pieces.push(replace(edit piece, "")) }
      piece.push_char(c)
      is_in_word = not c.is_space()
    }

    is_after_mark = is_mark(c)
  }

  pieces.push(piece)
  pieces
}

pub spec fn is_same_name(a: Str, b: Str) -> Bool {
  any key: Text { has_key(a, key) and has_key(b, key) }
}

pub spec fn has_key(name: Str, key: Text) -> Bool { not lacks_key(name, key) }

// `State.rules` can't rely on code that might run out of memory, so this leaves those calls out.
spec fn lacks_key(name: Str, key: Text) -> Bool {
  if name_keys(name) returns keys { not keys.has(key) }
}

// The letters here are written like apostrophes or loose accents, as the Hawaiian ʻokina is.
fn is_mark(c: Char) -> Bool {
  unicode.is_punctuation_or_symbol(c) or c is 'ʹ'..='ʿ' | 'ˆ'..='ˏ' | 'Ꞌ' | 'ꞌ'
}

// `name_key` leaves the case of some letters alone, such as Georgian's.
fn caseless_key(name: Str) -> Text {
  key = name_key(name)
  if key.is_ascii() { key } else { name_key(unicode.fold_simple(key)) }
}

// Ignores case, accents, punctuation and the order of the words, so that "O'NEIL, Zoë" is
// "Zoe ONeil". Don't store the result, since a later `text_search.fold` may fold more letters.
// Saved names have to go on passing `Name`, which calls this, so widen a match in `name_keys`.
pub fn name_key(name: Str) -> Text {
  var spaced = ""
  for c in text_search.fold(unicode.nfkc(name)).chars {
    if c is '\'' | '’' | 'ʼ' or unicode.is_default_ignorable(c) { continue }
    spaced.push_char(if unicode.is_punctuation_or_symbol(c) { ' ' } else { c })
  }

  unicode.words(spaced).sorted().join(" ")
}

expect name_key("O'NEIL,  Zoë") == name_key("Zoe O’Neil")
expect name_key("Ann Smith-Jones") == name_key("ann smith\u{a0}jones\u{200b}")
expect name_key("Søren Weiß") == name_key("SOREN WEISS")
expect name_key("IŞIK") == name_key("Işık")
expect name_key("Ann Smith") != name_key("Anna Smith")
expect name_key("李明") != name_key("李华")
expect name_key(" - ") == ""

// A matter's code, as someone typed it.
pub type Matter = Text
  where it.size <= 200 and not matter_key(it).is_empty(), "must have 1 to 200 bytes"

// Ignores case, extra spaces, the kind of dash, width, and what can't be seen. Matters are stored
// and shown in this form, so a change here needs new versions of `Item` and `Scope`.
pub fn matter_key(matter: Str) -> Text {
  var seen = ""
  for c in matter.chars {
    if not unicode.is_default_ignorable(c) { seen.push_char(plain_form(c)) }
  }

  unicode.name_key(seen.words().list().join(" "))
}

fn plain_form(c: Char) -> Char {
  match c {
    '\u{2010}'..='\u{2015}' | '\u{2212}' => '-'
    '\u{ff01}'..='\u{ff5e}' => Char(u8(Int(c) - 0xfee0))  // These are '!' to '~' in full width.
    else => if c.is_space() { ' ' } else { c }
  }
}

// An item's matters as they're stored: in order, and each just once.
pub fn matter_keys(matters: [Text]) -> List<Text> {
  var keys = matters.map(matter => matter_key(matter)).sorted()
  keys.dedup()
  keys
}

expect matter_key(" ACME-001 ") == "acme-001"
