// What the inventory lists. It describes things that are kept elsewhere, and has no contents.
import time { Date }

pub type Entry = container(Kind) | item(Item)

pub type Kind = mailbox | folder | device

pub type Sha256 = Text
  where it.size == 64 and it.bytes.all(byte => byte is '0'..='9' | 'a'..='f'),
    "must have 64 hexadecimal digits, in lower case"

// A message, a file or a bundle of them. Its dates run from when it was made to its last change.
pub data Item {
  first_date: Date,
  last_date: Date,
  matters: List<Text>,
  retention: Text,  // the name of its retention period
  sha256: Sha256,
} where first_date <= last_date
