// One saved value for each day, each under a key of its own.
import json { Json }
import storage
import ./days { Day }

// Slots can't be kept in a list, so the days are written out.
pub helper day_slots<T: Json + Copy + Owned>(
  name: Str,
  default: fn(Day) -> T,
  from_text: fn(Day, Str) -> T?,
  on.outside_change,
) {
  live monday = day_slot(:monday, name, default, from_text, on.outside_change: on.outside_change())

  live tuesday =
    day_slot(:tuesday, name, default, from_text, on.outside_change: on.outside_change())

  live wednesday =
    day_slot(:wednesday, name, default, from_text, on.outside_change: on.outside_change())

  live black_thursday =
    day_slot(:black_thursday, name, default, from_text, on.outside_change: on.outside_change())

  live friday = day_slot(:friday, name, default, from_text, on.outside_change: on.outside_change())

  live black_monday =
    day_slot(:black_monday, name, default, from_text, on.outside_change: on.outside_change())

  live black_tuesday =
    day_slot(:black_tuesday, name, default, from_text, on.outside_change: on.outside_change())

  pub fn value(day: Day) -> T {
    match day {
      :monday => @monday.value
      :tuesday => @tuesday.value
      :wednesday => @wednesday.value
      :black_thursday => @black_thursday.value
      :friday => @friday.value
      :black_monday => @black_monday.value
      :black_tuesday => @black_tuesday.value
    }
  }

  pub fn change<R: Owned>(day: Day, make_change: pure fn(edit T) -> R) -> R {
    match day {
      :monday => @monday.change(make_change)
      :tuesday => @tuesday.change(make_change)
      :wednesday => @wednesday.change(make_change)
      :black_thursday => @black_thursday.change(make_change)
      :friday => @friday.change(make_change)
      :black_monday => @black_monday.change(make_change)
      :black_tuesday => @black_tuesday.change(make_change)
    }
  }

  // Takes in whatever this tab has slept through, and tries again any save that has failed.
  pub fn refresh() {
    @monday.refresh()
    @tuesday.refresh()
    @wednesday.refresh()
    @black_thursday.refresh()
    @friday.refresh()
    @black_monday.refresh()
    @black_tuesday.refresh()
  }
}

helper day_slot<T: Json + Copy + Owned>(
  day: Day,
  name: Str,
  default: fn(Day) -> T,
  from_text: fn(Day, Str) -> T?,
  on.outside_change,
) {
  live slot = storage.slot(
    "uninformed-broker/{day.name}/{name}",
    default(day),
    from_text: text => from_text(day, text),
    on.outside_change: on.outside_change(),
  )

  pub live value = @slot.value
  pub fn change<R: Owned>(make_change: pure fn(edit T) -> R) -> R { @slot.change(make_change) }
  pub fn refresh() {
    if @slot.has_failed {
      @slot.change(_ => {})
    } else {
      @slot.read_again()
    }
  }
}
