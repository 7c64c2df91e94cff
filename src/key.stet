// The keys with which people sign in.

// The roles aren't ranked. Those who erase can't release a hold, and those who release can't erase.
pub type Role = records | counsel | reviewer | directory

// Only the directory's key may be nobody's, since it's a program's and outlasts its operators.
// A revoked key is kept, since the records of what it did name it.
pub data Key { role: Role, person: Text?, is_revoked: Bool = false }
