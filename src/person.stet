// The people whom the firm employs or has employed.

const id_characters = ascii_set_where(c => c is 'a'..='z' | 'A'..='Z' | '0'..='9' | '-' | '_')

// The firm's own identifier for a person, such as an employee number.
pub type PersonId = Text
  where 1 <= it.size <= 64 and it.bytes.all(byte => id_characters.has(byte)),
    "must have 1 to 64 letters, digits, hyphens or underscores"

pub type Name = Text where 1 <= it.size <= 400

pub data Person { name: Name }
