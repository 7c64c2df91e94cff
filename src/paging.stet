// What every list has in common.
import json { Json }
import server/http
import server/store

pub type PageSize = Int where 1 <= it <= 1_000

pub const default_size = 100

// For a list that may look at much of the inventory to fill one page.
pub const long_read = http.Options { time_limit: 120s }

pub data Wanted is http.Query { cursor: Text = "", limit: PageSize = default_size }

// `next` is the cursor for the following page, and is null on the last one.
pub data Page<T> { results: List<T>, next: Text? }
pub Page<T: Json> is Json { writes_null = true }

pub fn reply<T: Owned>(take page: store.Page<T>) -> Page<T> {
  Page { results: page.items, next: page.next }
}
