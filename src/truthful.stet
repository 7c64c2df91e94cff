// What it means for one change's events to be the truth, and the whole of it. Only claims use these
// definitions, and the code must not share them.
import ./state { State }

// No event is changed or removed, and the new ones take the next numbers.
pub spec fn only_appends(before: State, after: State) -> Bool {
  (had, has) = (before.history.count_in(:all), after.history.count_in(:all))
  had <= has and every seq: Int {
    if after.history.row(seq) != before.history.row(seq) {
      before.history.row(seq) is none and had < seq <= has
    }
  }
}
