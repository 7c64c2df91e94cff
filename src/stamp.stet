import json { Json }
import server/saved_state { Tx }

// When something was done, and by whom: the id of a key, or an admin's name.
pub data Stamp is Json { at: Moment, by: Text }

pub fn of(tx: Tx) -> Stamp { Stamp { at: tx.now, by: tx.user_id } }
