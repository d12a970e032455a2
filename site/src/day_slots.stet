// One saved value for each day, each under a key of its own.
import json { Json }
import storage
import ./days { Day }

pub helper day_slots<T: Json + Copy + Owned>(
  key: fn(Day) -> Text,
  default: fn(Day) -> T,
  from_text: fn(Day, Str) -> T?,
  on.outside_change,
) {
  // Slots can't be kept in a list, so they're kept in a chain. Each answers for its own day, and
  // passes any other on to the one before.
  live oct21 = link(:monday, none, key, default, from_text, on.news: on.outside_change())
  live oct22 = link(:tuesday, @oct21, key, default, from_text, on.news: on.outside_change())
  live oct23 = link(:wednesday, @oct22, key, default, from_text, on.news: on.outside_change())
  live oct24 = link(:black_thursday, @oct23, key, default, from_text, on.news: on.outside_change())
  live oct25 = link(:friday, @oct24, key, default, from_text, on.news: on.outside_change())
  live oct28 = link(:black_monday, @oct25, key, default, from_text, on.news: on.outside_change())
  live oct29 = link(:black_tuesday, @oct28, key, default, from_text, on.news: on.outside_change())

  pub fn value(day: Day) -> T { @oct29.value(day) }

  pub fn change<R: Owned>(day: Day, make_change: pure fn(edit T) -> R) -> R {
    @oct29.change(day, make_change)
  }

  // Takes in whatever this tab has slept through, and tries again any save that has failed.
  pub fn refresh() { @oct29.refresh() }
}

// `on.news` runs when the slot takes in a value that was saved elsewhere.
helper link<T: Json + Copy + Owned>(
  own_day: Day,
  before: link<T>?,
  key: fn(Day) -> Text,
  default: fn(Day) -> T,
  from_text: fn(Day, Str) -> T?,
  on.news,
) {
  live slot = storage.slot(
    key(own_day),
    default(own_day),
    from_text: text => from_text(own_day, text),
    on.outside_change: on.news(),
  )

  pub fn value(day: Day) -> T {
    if day == own_day { return @slot.value }
    if before is some(earlier) { earlier.value(day) } else { panic("a day has no slot") }
  }

  pub fn change<R: Owned>(day: Day, make_change: pure fn(edit T) -> R) -> R {
    if day == own_day { return @slot.change(make_change) }
    if before is some(earlier) {
      earlier.change(day, make_change)
    } else {
      panic("a day has no slot")
    }
  }

  pub fn refresh() {
    if before is some(earlier) { earlier.refresh() }
    if @slot.has_failed { save_again(@slot) } else { @slot.read_again() }
  }
}

// A slot whose save has failed goes on holding the unsaved value, and any change saves all of that
// value. So a change that does nothing tries the save again.
pub fn save_again<T: Json + Copy + Owned>(slot: storage.slot<T>) {
  slot.change(_ => {})
}
