// The claims on holds take it as given which spellings match, so these tests are all that says so.
// They vary a name in the ways that NOTES.md allows, and don't look at how a key is made.

// No two of these are the same word, though some have the same letters, or begin another.
table Word | plain: Str | accented: Str | capitals: Str {
  ann      | "ann"      | "Ánn"         | "ANN"
  anna     | "anna"     | "Anňa"        | "ÀNNA"
  amy      | "amy"      | "Ämy"         | "AMY"
  may      | "may"      | "Maÿ"         | "MAY"
  weiss    | "weiss"    | "Weiß"        | "WEIẞ"
  isik     | "isik"     | "Işık"        | "IŞİK"
  soren    | "soren"    | "Søren"       | "ＳＯＲＥＮ"
  dang     | "dang"     | "Đặng"        | "ĐẶNG"
  odysseus | "οδυσσευς" | "Οδυσσεύς"    | "ΟΔΥΣΣΕΥΣ"
  fyodor   | "федор"    | "Фёдор"       | "ФЁДОР"
  nino     | "ნინო"     | "Ნინო"        | "ᲜᲘᲜᲝ"
  li       | "李"       | "李"          | "李"
  ming     | "明"       | "明"          | "明"
  second   | "2"        | "²"           | "２"
}

fn names_match(a: Str, b: Str) -> Bool { name_keys(a).any(key => name_keys(b).has(key)) }

type Style = plain | accented | decomposed | capitals

table Mark   | text: Str {
  apostrophe | "'"
  curly      | "’"
  backward   | "‘"
  acute      | "´"
  backtick   | "`"
  okina      | "ʻ"
  half_ring  | "ʿ"
  tick       | "ˊ"
  saltillo   | "ꞌ"
  hyphen     | "-"
  dash       | "–"
  period     | "."
  comma      | ","
  bracket    | "("
  middle_dot | "・"
}

// What comes after a word, which may be a mark with no space.
table Gap   | text: Str {
  space     | " "
  spaces    | " \t "
  no_break  | "\u{a0}"
  wide      | "\u{3000}"
  invisible | "\u{200b} \u{ad}"
  comma     | ","
  listed    | ", "
  hyphen    | "-"
  initial   | ".-"
  quote     | "’"
}

type Position = Int where 0 <= it <= 8

// How a word is typed in one spelling: where it comes in the name, and any mark that's put in it.
data Typing { style: Style, rank: Position, mark: (Mark, Position)?, gap: Gap }
data Part { word: Word, first: Typing, second: Typing }
type Parts = List<Part> where 1 <= it.size <= 4

fn Word.in_style(self, style: Style) -> Text {
  match style {
    :plain => @plain
    :accented => @accented
    :decomposed => unicode.nfd(@accented)
    :capitals => @capitals
  }
}

fn spell(words: [(Word, Typing)]) -> Text {
  var name = ""
  for (word, typing) in words.sorted_by(((_, typing)) => typing.rank) {
    for at, letter in unicode.graphemes(word.in_style(typing.style)) {
      if typing.mark is some((mark, position)) and position == at { name.add(mark.text) }
      name.add(letter)
    }

    name.add(typing.gap.text)
  }

  name
}

test "names match whatever their case, accents, punctuation and word order" (parts: Parts) {
  first = spell(parts.map(part => (part.word, part.first)))
  second = spell(parts.map(part => (part.word, part.second)))
  expect (first, second, names_match(first, second)) == (first, second, true)
}

test "a mark between two words may stand for a space" (a: Word, b: Word, style: Style, mark: Mark) {
  expect names_match("{a.in_style(style)}{mark.text}{b.in_style(style)}", "{b.plain} {a.plain}")
}

test "up to eight marks are each read either way, and more are all read alike" {
  expect names_match("(a.b.c.d-e-f-g-h-i.) j, k", "abcd e f gh i j k")
  expect not names_match("a.b.c.d-e-f-g-h-i-j", "abcd e f g h i j")
  expect names_match("a.b.c.d-e-f-g-h-i-j", each("abcdefghij", "j i h g f e d c b a"))
  expect name_keys("a.".repeat(200)).size == 2
}

// A hold that matched too much would show a stranger's items to its reviewers.
test "a name with a word changed or added doesn't match" (parts: Parts, other: Word) {
  words = parts.map(part => (part.word, Typing { ..part.first, mark: none }))
  extra = (other, parts[0].second)
  expect not names_match(spell(words), spell(words + [extra]))
  if other != parts[0].word {
    expect not names_match(spell(words), spell(words[1..] + [extra]))
  }
}

// Returns the characters of Unicode's first two planes that fail the test. No other has a case.
fn exceptions(test: fn(Char) -> Bool) -> Text {
  var found = ""
  for code in 0..0x2_0000 {
    if Char.of(u32(code)) is some(c) and not test(c) { found.push_char(c) }
  }

  found
}

fn has_case(c: Char) -> Bool { unicode.upper_char(c) != unicode.lower_char(c) }

test "every letter of a name matches its other case, and its other encoding" {
  // U+0345 is an accent whose capital is a letter, and it can't match both that and nothing.
  expect exceptions(
    c => not has_case(c) or names_match("a{unicode.upper_char(c)}b", "a{unicode.lower_char(c)}b")
  ) == "\u{345}"
  expect exceptions(c => unicode.nfd("{c}") == "{c}" or names_match("a{c}b", unicode.nfd("a{c}b")))
    == ""
}

test "every accent, mark and space is ignored in a name" {
  expect exceptions(c => c is not '\u{300}'..='\u{36f}' or names_match("zoe{c} lee", "zoe lee"))
    == ""
  expect exceptions(c => not c.is_space() or names_match("zoe{c}lee", "lee zoe")) == ""
  expect exceptions(
    c => not unicode.category(c).label.starts_with("P")
      or (names_match("o{c}neil", "oneil") and names_match("o{c}neil", "o neil"))
  ) == ""
}

test "a matter matches whatever its case, its encoding and its outer spaces" {
  // README.md gives the dotless i as a limit.
  expect exceptions(
    c => not has_case(c) or matter_key(unicode.upper("a{c}")) == matter_key(unicode.lower("a{c}"))
  ) == "ı"
  expect exceptions(
    c => unicode.nfd("{c}") == "{c}" or matter_key(unicode.nfd("a{c}")) == matter_key("a{c}")
  ) == ""
  expect exceptions(c => not c.is_space() or matter_key("{c}Acme{c}{c}") == "acme") == ""
}

test "nothing that can't be seen tells two matters apart" {
  expect exceptions(
    c => not unicode.is_default_ignorable(c) or matter_key("{c} Ac{c}me{c}\u{301} {c}") == "acmé"
  ) == ""
  expect exceptions(c => not c.is_space() or matter_key("Acme{c}1") == "acme 1") == ""
}

// A matter as `ItemV2` and `ScopeV2` have it, with its dashes, its widths and its runs of spaces.
fn as_in_version_2(typed: Str) -> Text {
  var seen = ""
  for c in typed.chars {
    if c.is_space() {
      seen.add(" ")
    } else if not unicode.is_default_ignorable(c) {
      seen.push_char(c)
    }
  }

  unicode.name_key(seen)
}

test "a dash is a hyphen, a full-width character is its plain one, and no other is changed" {
  expect exceptions(c => {
    plain: Text = match c {
      '‐' | '‑' | '‒' | '–' | '—' | '―' | '−' => "-"
      '！'..='～' => unicode.nfkc("{c}")
      else => "{c}"
    }

    matter_key("a{c}1") == as_in_version_2("a{plain}1")
      and matter_key("a{c}\u{301}\u{338}") == as_in_version_2("a{plain}\u{301}\u{338}")
  }) == ""
}

test "a run of spaces is one space, whatever their kinds and whatever is hidden among them" {
  expect exceptions(
    c => not (c.is_space() or unicode.is_default_ignorable(c))
      or matter_key("a{c} {c}{c} b") == "a b"
  ) == ""
}

// These join, reorder or change case beside one another.
table Glyph  | text: Str {
  capital    | "I"
  wide       | "Ｉ"
  wide_small | "ｅ"
  wide_sign  | "＝"
  dotless    | "ı"
  dot        | "\u{307}"
  acute      | "\u{301}"
  stroke     | "\u{338}"
  iota       | "\u{345}"
  dash       | "–"
  space      | " "
  wide_space | "\u{3000}"
  invisible  | "\u{200b}"
}

// Two matters that matched were saved alike, so this shows that they still match.
test "a saved matter upgrades to what it would be if it were typed today" (glyphs: List<Glyph>) {
  typed = glyphs.map(glyph => Text(glyph.text)).join("")
  expect matter_key(as_in_version_2(typed)) == matter_key(typed)
  expect matter_key(matter_key(typed)) == matter_key(typed)

  // The first builds made a letter of U+0345 while invisible characters still kept it from the
  // accents after it, and no upgrade can tell that letter from one that was typed.
  if not (glyphs.has(:iota) and glyphs.has(:invisible)) {
    expect matter_key(unicode.name_key(typed)) == matter_key(typed)
  }
}

test "a matter is stored as a spelling of itself" (typed: Text) {
  expect matter_key(matter_key(typed)) == matter_key(typed)
}

// Otherwise an old hold would lose the items that are listed from now on.
test "a matter that was saved with invisible characters upgrades to its new form" (typed: Text) {
  expect matter_key(unicode.name_key(typed)) == matter_key(typed)
}

test "matters that differ in any other way are two" {
  codes: List<Text> = [
    "acme-1", "acme 1", "acme1", "acme-10", "acme-01", "1-acme", "acme--1", "acmé-1", "acme.1",
  ]
  expect codes.map(code => matter_key(code)) == codes
}
