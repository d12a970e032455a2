test "a rig that was saved with other furniture is passed over" {
  var book = Book {}
  book.rigs[:monday] = opening_rig(:friday)
  book.put_aside[:monday] = opening_rig(:friday)
  expect book.rigs_for(:monday) == DayRigs { on_stage: opening_rig(:monday), aside: none }
}

test "the house's rig neither betters a record nor takes it away" {
  expect record_after(12, :monday, house_rig(:monday), 13) == 12
}

// Each of these is JSON, and none is a day, a rig, a record or a list of them.
const junk: List<Text> = [
  "null", "true", "1.5", "1e999", "99999999999999999999", `"12"`, `"sunday"`, `"\ud800"`, "[]",
  "[[]]", `["monday"]`, `["monday",1,2]`, "\{}", `{"a":1,"a":2}`, "[".repeat(40) + "]".repeat(40),
]

type Field = rigs | put_aside | records
type Reach = list | entry | its_day | its_value

// Junk takes the place of the last day, or of some part of one of the three lists.
type Blot = last_day(u8) | listed(Field, Day, Reach, u8)

fn junk_at(blots: [Blot], field: Field, day: Day, reach: Reach) -> Text? {
  for blot in blots {
    :listed(hit, hit_day, hit_reach, choice) = blot else continue
    if hit == field and hit_reach == reach and (hit_day == day or reach == :list) {
      return junk[Int(choice) % junk.size]
    }
  }

  none
}

fn blotted_list<T: Json>(blots: [Blot], field: Field, values: Map<Day, T>) -> Text {
  entries = values.map((day, value) => {
    its_day = junk_at(blots, field, day, :its_day) else json.encode(day)
    its_value = junk_at(blots, field, day, :its_value) else json.encode(value)
    junk_at(blots, field, day, :entry) else "[{its_day},{its_value}]"
  })

  junk_at(blots, field, :monday, :list) else "[{entries.join(",")}]"
}

fn unblotted<T: Copy>(blots: [Blot], field: Field, take values: Map<Day, T>) -> Map<Day, T> {
  values.retain((day, _) => Reach.all.all(reach => junk_at(blots, field, day, reach) is none))
  values
}

fn expect_only_the_blotted_lost(blots: [Blot]) {
  rigs = Map.of(Day.all, day => (day, house_rig(day)))
  put_aside = Map.of(Day.all, day => (day, opening_rig(day)))
  records = Map.of(Day.all, day => (day, 100 + day.date))
  var last_day = Day.friday, last_day_text = `"friday"`
  for blot in blots {
    :last_day(choice) = blot else continue
    last_day = :monday
    last_day_text = junk[Int(choice) % junk.size]
  }

  text = json.object()
    .raw("last_day", last_day_text)
    .raw("rigs", blotted_list(blots, :rigs, rigs))
    .raw("put_aside", blotted_list(blots, :put_aside, put_aside))
    .raw("records", blotted_list(blots, :records, records))
    .finish()

  expect read_book(text) == Book {
    last_day,
    rigs: unblotted(blots, :rigs, rigs),
    put_aside: unblotted(blots, :put_aside, put_aside),
    records: unblotted(blots, :records, records),
  }
}

test "whatever parts of a save are junk, all the rest is read" (blots: List<Blot>) {
  expect_only_the_blotted_lost(blots)
}

test "any junk in any one part of a save costs only that part" {
  for choice in 0..junk.size {
    expect_only_the_blotted_lost([:last_day(u8(choice))])
    for field in Field.all {
      for reach in Reach.all {
        expect_only_the_blotted_lost([:listed(field, :tuesday, reach, u8(choice))])
      }
    }
  }
}

test "junk in place of one of a day's two rigs costs only that one" {
  (spoiled, sound) = (each(junk), house_rig(:friday))
  day_rigs = json.object().raw("on_stage", spoiled).put("aside", sound).finish()
  expect read_rigs(:friday, day_rigs) == DayRigs { on_stage: opening_rig(:friday), aside: sound }
  other = json.object().put("on_stage", sound).raw("aside", spoiled).finish()
  expect read_rigs(:friday, other) == DayRigs { on_stage: sound, aside: none }
}
