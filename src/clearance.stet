// What may be erased, and when. Verdicts are worked out from the stored facts whenever they're
// asked for, and never saved, so a new hold or a newly found name counts at once.
import time { Date }
import ./entry { Entry, Item }
import ./erasable { is_all_expendable, is_expendable, is_free, may_erase }
import ./estate { Estate }
import ./paths
import ./retry

// `retained` has the first day on which it may be erased, or none if that day never comes.
pub type Verdict = erased | in_use | listing_incomplete | held | retained(Date?) | cleared

// If all that matters is whether it's cleared, the first obstacle in a container settles that.
pub type Search = longest_wait | first_obstacle

pub fn verdict(
  edit estate: Estate,
  path: Str,
  entry: Entry,
  today: Date,
  search: Search = :longest_wait,
) -> Verdict {
  claim (result is :cleared) == may_erase(estate.state, estate.owner, path, entry, today)

  if estate.state.is_erased(estate.owner, path) { return :erased }
  departed_on = estate.departed_on else return :in_use
  if not estate.state.completions.has((estate.owner, paths.top(path))) {
    return :listing_incomplete
  }

  match entry {
    :item(item) => item_verdict(edit estate, item, departed_on, today)
    :container(_) if retry.contains_held_kept_item(edit estate, path) => :held
    :container(_) => container_verdict(edit estate, path, departed_on, today, search)
  }
}

fn item_verdict(edit estate: Estate, item: Item, departed_on: Date, today: Date) -> Verdict {
  proved require estate.departed_on == some(departed_on)
  claim (result is :cleared) == is_free(estate.state, estate.owner, item, today)

  if estate.is_held(item) { return :held }
  period =
    estate.state.periods.get(item.retention) else panic("an item's retention period is stored")
  day = period.erasable_from(item.last_date, departed_on) else return :retained(none)
  if today < day { :retained(day) } else { :cleared }
}

// A container waits for each item in it, at any depth, that would be lost with it.
fn container_verdict(
  edit estate: Estate,
  path: Str,
  departed_on: Date,
  today: Date,
  search: Search,
) -> Verdict {
  proved require estate.departed_on == some(departed_on)
  claim (result is :cleared) == is_all_expendable(estate.state, estate.owner, path, today)

  (state, owner) = (estate.state, copy estate.owner)
  var so_far: Verdict = :cleared
  for row in state.contents(owner, path) {
    invariant if so_far is :cleared {
      every inner: Text {
        if inner.starts_with(path + "/")
            and _rest.rows_left().get((estate.owner, inner)) is none
            and estate.state.entries.row((estate.owner, inner)) is some(entry) {
          is_expendable(estate.state, estate.owner, inner, entry, today)
        }
      }
    }

    so_far = also_waiting_for(edit estate, row.key().1, row.value(), so_far, departed_on, today)
    if so_far is :held or (search is :first_obstacle and so_far is not :cleared) { break }
  }

  so_far
}

// Returns a container's verdict, given its verdict so far and one more entry that's in it.
fn also_waiting_for(
  edit estate: Estate,
  path: Str,
  entry: Entry,
  so_far: Verdict,
  departed_on: Date,
  today: Date,
) -> Verdict {
  proved require estate.departed_on == some(departed_on)
  claim (result is :cleared)
    == (so_far is :cleared and is_expendable(estate.state, estate.owner, path, entry, today))

  :item(item) = entry else return so_far
  if estate.state.copies.has((estate.owner, path)) { return so_far }
  wait = longer_wait(so_far, item_verdict(edit estate, item, departed_on, today))

  // Asking whether it's already gone costs the most, so that's left until it matters.
  if wait == so_far or estate.state.is_erased(estate.owner, path) { so_far } else { wait }
}

fn longer_wait(a: Verdict, b: Verdict) -> Verdict {
  claim (result is :cleared) == (a is :cleared and b is :cleared)

  match (a, b) {
    (:retained(some(a_day)), :retained(some(b_day))) => if a_day < b_day { b } else { a }
    (:cleared, _) | (_, :held) | (:retained(_), :retained(none)) => b
    else => a
  }
}
