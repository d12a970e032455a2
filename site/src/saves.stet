// What's remembered between visits, and where it's kept in the browser.
//
// The browser has no lock, and keeps the last write to each key. So each day's rigs, each day's
// record and the last day have a key apiece, and no save writes another's. Earlier versions saved
// everything in one piece, under the prefix alone.
import json
import storage
import ./day_rigs { DayRigs }
import ./day_slots { day_slots, save_again }
import ./days { Day }
import ./old_save { OldSave, read_old_save }
import ./rig { Rig }
import ./saved_rigs { read_rigs }
import ./stars { record_after }

const prefix = "uninformed-broker"

// This is written out in full, since only then does the compiler check that it never changes.
const chosen_key = "uninformed-broker/last-day"

fn day_key(day: Day, name: Str) -> Text { "{prefix}/{day.name}/{name}" }

pub helper saves(on.outside_change) {
  // This stands in for whatever has no key of its own yet. It isn't copied out or written to, since
  // two windows that did that at once could undo each other's work.
  live earlier = storage.slot(
    prefix,
    OldSave {},
    from_text: read_old_save,
    on.outside_change: on.outside_change(),
  )

  live chosen = storage.slot(chosen_key, @earlier.value.last_day)

  live rigs = day_slots<DayRigs>(
    day => day_key(day, "rigs"),
    day => @earlier.value.rigs_for(day),
    (day, text) => read_rigs(day, text),
    on.outside_change: on.outside_change(),
  )

  live records = day_slots<Int?>(
    day => day_key(day, "record"),
    _ => none,
    (_, text) => json.try_decode<Int?>(text),
  )

  pub live last_day = if @chosen.is_unreadable { Day.monday } else { @chosen.value }

  pub fn rigs_for(day: Day) -> DayRigs { @rigs.value(day) }

  // A window that's still on an earlier version of the page puts its wins in the old save.
  pub fn record_for(day: Day) -> Int? {
    [@records.value(day), @earlier.value.records.get(day)].filter_map(record => record).max()
  }

  // Takes in whatever this tab has slept through, and tries again any save that has failed.
  pub fn refresh() {
    @earlier.read_again()
    @rigs.refresh()
    @records.refresh()
    if @chosen.has_failed { save_again(@chosen) }
  }

  pub fn turn_to(day: Day) {
    refresh()
    @chosen.set(day)
  }

  // Returns false if the day's rigs aren't the ones that were seen. The caller refreshes first,
  // once it has noted what the player saw.
  pub fn replace_rigs(day: Day, seen: DayRigs, next: DayRigs) -> Bool {
    @rigs.change(day, it => it.replace(seen, next))
  }

  pub fn record_win(day: Day, rig: Rig, yards: Int) {
    refresh()
    record = record_after(record_for(day), day, rig, yards)
    if record != record_for(day) { @records.change(day, it => it = record) }
  }
}
