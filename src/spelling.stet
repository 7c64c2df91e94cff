// When two spellings mean the same person or matter. A hold that misses its target lets evidence be
// erased, so these err on the side of matching.
import text_search
import unicode

// Ignores case, accents, punctuation and the order of the words, so that "O'NEIL, Zoë" is
// "Zoe ONeil". Don't store the result, since a later `text_search.fold` may fold more letters.
pub fn name_key(name: Str) -> Text {
  var spaced = ""
  for c in text_search.fold(unicode.nfkc(name)).chars {
    if c is '\'' | '’' | 'ʼ' or unicode.is_default_ignorable(c) { continue }
    spaced.push_char(if unicode.is_punctuation_or_symbol(c) { ' ' } else { c })
  }

  unicode.words(spaced).sorted().join(" ")
}

expect name_key("O'NEIL,  Zoë") == name_key("Zoe O’Neil")
expect name_key("Ann Smith-Jones") == name_key("ann smith\u{a0}jones\u{200b}")
expect name_key("Søren Weiß") == name_key("SOREN WEISS")
expect name_key("IŞIK") == name_key("Işık")
expect name_key("Ann Smith") != name_key("Anna Smith")
expect name_key("李明") != name_key("李华")
expect name_key(" - ") == ""

// A matter's code, as someone typed it.
pub type Matter = Text
  where it.size <= 200 and not matter_key(it).is_empty(), "must have 1 to 200 bytes"

// Ignores case, and spaces at either end. Matters are stored and shown in this form.
pub fn matter_key(matter: Str) -> Text { unicode.name_key(matter) }

expect matter_key(" ACME-001 ") == "acme-001"
