// Pages a story, whose events were gathered from several indexes.
import server/store
import ./paging { Wanted }

// What a cursor shows of its page's last event. A `seq` would let a reviewer count what happened
// outside her hold, so hers shows the event's position in her story. That never changes, since a
// story only grows at its end.
pub type Cursors = by_seq | by_position

// Returns a page of these events, oldest first. `show` is given each one's `seq`.
pub fn page<T: Owned>(
  take seqs: List<Int>,
  cursors: Cursors,
  wanted: Wanted,
  show: fn(Int) -> T,
) -> store.Page<T> {
  // A table makes and reads its cursors as every other list does.
  var story = store.Table<Int, Int>()
  seqs.sort()

  // allow(lost-edit): the table is only for this page.
  for position, seq in seqs {
    story.put(if cursors is :by_seq { seq } else { position }, seq)
  }

  story.all().page(wanted.cursor, wanted.limit, (_, seq) => some(show(seq)))
}
