// The broker's lunch, which is five courses of equal length.
import ./days { Day }

pub table Course | title: Str {
  oysters        | "Oysters"
  soup           | "Soup"
  chop           | "Chop"
  pie            | "Pie"
  coffee         | "Coffee"
}

fn ticks_a_course(day: Day) -> Int { day.lunch_ticks() / Course.all.size }

// Returns what's in front of him after this many ticks of lunch.
pub fn course_at(day: Day, eaten: Int) -> Course {
  Course.all[min(eaten / ticks_a_course(day), Course.all.size - 1)]
}

// Returns how much of a course he has had, from 0 to 1.
pub fn Course.progress(self, day: Day, eaten: Int) -> F64 {
  (F64(eaten) / F64(ticks_a_course(day)) - F64(Int(self))).clamp(0.0, 1.0)
}

expect [0, 191, 192, 960].map(at => course_at(:monday, at)) == [:oysters, :oysters, :soup, :coffee]
expect Course.all.map(course => course.progress(:monday, 480)) == [1.0, 1.0, 0.5, 0.0, 0.0]
