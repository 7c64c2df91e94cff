// What the inventory lists. It describes things that are kept elsewhere, and has no contents.
import json { Json }
import time { Date }
import server/store
import ./spans { Span }
import ./spelling
import ./stamp { Stamp }

pub type Entry = container(Kind) | item(Item)

pub type Kind = mailbox | folder | device

pub fn Entry.kind_name(self) -> Text {
  if self is :container(kind) { kind.name } else { "item" }
}

pub type Sha256 = Text
  where it.size == 64 and it.bytes.all(byte => byte is '0'..='9' | 'a'..='f'),
    "must have 64 hexadecimal digits, in lower case"

// A message, a file or a bundle of them. Its dates run from when it was made to its last change.
pub data Item {
  first_date: Date,
  last_date: Date,
  matters: List<Text>,
  retention: Text,  // the name of its retention period
  sha256: Sha256,
} where first_date <= last_date

// The history saves whole items, and shows them to counsel. So an upgrade here reaches its events.
pub Item is Json

pub Item is store.Row {
  version = 3
  fn upgrade(take old: ItemV2) -> Item {
    ItemV2 { first_date, last_date, matters, retention, sha256 } = take old
    Item { first_date, last_date, matters: spelling.matter_keys(matters), retention, sha256 }
  }
}

// Its matters may have dashes, full-width characters and runs of spaces.
data ItemV2 {
  first_date: Date,
  last_date: Date,
  matters: List<Text>,
  retention: Text,
  sha256: Sha256,
} where first_date <= last_date

pub ItemV2 is store.Row {
  version = 2
  fn upgrade(take old: ItemV1) -> ItemV2 {
    ItemV1 { first_date, last_date, matters, retention, sha256 } = take old
    ItemV2 { first_date, last_date, matters: spelling.matter_keys(matters), retention, sha256 }
  }
}

// Its matters may have invisible characters.
data ItemV1 {
  first_date: Date,
  last_date: Date,
  matters: List<Text>,
  retention: Text,
  sha256: Sha256,
} where first_date <= last_date

pub ItemV1 is store.Row

// Where a copy is, in the words of whoever made it. It has to be outside the inventory.
pub type Location = Text where 1 <= it.size <= 2_000

// A copy of an item, which was read back and had the item's digest.
pub data ConfirmedCopy is Json { location: Location, confirmed: Stamp }

pub fn Item.days(self) -> Span {
  Span { first: @first_date.day_number(), last: @last_date.day_number() }
}

// Whether this is the same item as `listed`, with no matter or day taken away.
pub fn Item.widens(self, listed: Item) -> Bool {
  // `State.rules` calls this too. `widening_keeps_holds` covers the matters and the days.
  claim if result { @sha256 == listed.sha256 }

  @sha256 == listed.sha256
    and @first_date <= listed.first_date
    and listed.last_date <= @last_date
    and listed.matters.all(matter => @matters.has(matter))
}
