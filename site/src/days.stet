// The seven days of the engagement, in October 1929.
import json { Json }
import ./tape { inch, yard }

// The act moves in ticks of a fixed length, whatever the screen's frame rate.
pub const ticks_a_second = 60

// No act comes near these limits, and within them no tick can overflow.
pub const most_ticks = 1_000_000
pub const most_tape = 1_000_000_000 * yard

// `speed` is the ticker's, in inches a second, and `lunch` is in seconds. `morning` is how many
// yards were printed before lunch, which is all that there is to thread with.
pub table Day    | title: Str       | date: Int | speed: Int | lunch: Int | morning: Int {
  monday         | "Monday"         | 21        | 27         | 16         | 9
  tuesday        | "Tuesday"        | 22        | 40         | 18         | 11
  wednesday      | "Wednesday"      | 23        | 48         | 21         | 12
  black_thursday | "Black Thursday" | 24        | 54         | 22         | 15
  friday         | "Friday"         | 25        | 60         | 24         | 16
  black_monday   | "Black Monday"   | 28        | 63         | 28         | 20
  black_tuesday  | "Black Tuesday"  | 29        | 78         | 30         | 26
}

pub Day is Json

claim every earlier: Day {
  every later: Day {
    if earlier.date < later.date { earlier.speed < later.speed and earlier.lunch < later.lunch }
  }
}

// That's so in the order that the days are played, and of the figures that an act runs on.
claim every day: Day {
  match day.next() {
    some(next) =>
      day.printed_in_a_tick() < next.printed_in_a_tick() and day.lunch_ticks() < next.lunch_ticks()
    none => day == :black_tuesday
  }
}

// The bill asks for a whole number of yards, so rounding can't mislead anyone.
claim every day: Day { day.printed_at_lunch() % yard == 0 }

pub fn Day.next(self) -> Day? { Day.all.get(Int(self) + 1) }
pub fn Day.lunch_ticks(self) -> Int { @lunch * ticks_a_second }
pub fn Day.printed_in_a_tick(self) -> Int { @speed * inch / ticks_a_second }

// The position on the tape at which the red quotation begins. It's the first thing that's printed
// once lunch is served.
pub fn Day.news(self) -> Int { @morning * yard }

// All that's printed during lunch comes after the news, so this much has to be in the air by the
// end of it.
pub fn Day.printed_at_lunch(self) -> Int { @printed_in_a_tick() * @lunch_ticks() }

// It takes this much paper after the news to pile over his hat.
pub fn Day.burial(self) -> Int { max(36 * yard, @printed_at_lunch() + 6 * yard) }

expect Day.monday.printed_at_lunch() == 12 * yard
expect Day.friday.next() == Day.black_monday and Day.black_tuesday.next() is none
