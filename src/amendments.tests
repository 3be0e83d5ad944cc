import random
import ./helpers { dates, day, marks }
import ./listing { day_string }
import ./records { Kind }

// A record for train 1, whose period starts on this day of May 2025.
fn may_record(kind: Kind, issue: Int, first_of_may: Int, digits: Str) -> Record {
  first = day("2025-04-30") + first_of_may
  Record {
    kind,
    train: 1,
    issue,
    period: Period { first, last: first + digits.size - 1 },
    marks: marks(digits),
  }
}

// Each train's day string, or else the message.
fn outcome(input: [Record]) -> Text {
  trains = apply(input) catch e { return "{e}" }
  trains.map(train => day_string(train.runs)).join(" ")
}

test "an amendment changes only the days that it marks" {
  base = may_record(:train, 1, 5, "1111100")
  expect outcome([base, may_record(:cancel, 2, 8, "011")]) == "1111000"
  expect outcome([base, may_record(:add, 2, 5, "1000001")]) == "1111101"
}

test "the higher issue wins, wherever it is in the input" {
  base = may_record(:train, 1, 5, "111")
  expect outcome([may_record(:add, 10, 6, "1"), may_record(:cancel, 9, 6, "11"), base]) == "110"
}

test "a reissued train record replaces what was issued before it" {
  earlier = [may_record(:train, 1, 5, "110"), may_record(:cancel, 2, 5, "1")]
  expect outcome([may_record(:train, 3, 5, "101")] + earlier) == "101"
}

test "an issue that contradicts itself is refused until a later one settles the day" {
  input = [
    may_record(:train, 1, 5, "11"),
    may_record(:add, 2, 6, "1"),
    may_record(:cancel, 2, 6, "1"),
  ]
  expect outcome(input) == "train 1: records with the same issue number disagree about 2025-05-06"
  expect outcome(input + [may_record(:cancel, 3, 6, "1")]) == "10"
}

test "an amended day has to be in a train record's period" {
  base = may_record(:train, 1, 5, "11")
  stray = "train 1: 2025-05-07 is amended, but no train record covers it"
  expect outcome([may_record(:cancel, 2, 7, "1")]) == stray
  expect outcome([base, may_record(:add, 2, 6, "11")]) == stray
  expect outcome([base, may_record(:cancel, 2, 4, "0010")]) == "10"
}

test "a train can have several periods, if they don't overlap" {
  base = may_record(:train, 1, 5, "11")
  expect outcome([may_record(:train, 1, 7, "11"), base, may_record(:cancel, 2, 6, "11")]) == "10 01"
  expect outcome([may_record(:train, 2, 6, "11"), base])
    == "train 1: the train records for 2025-05-05 to 2025-05-06 and for 2025-05-06 to 2025-05-07 overlap"
}

test "trains are kept apart, and sorted by number" {
  base = may_record(:train, 1, 5, "11")
  week = dates("2025-05-05", "2025-05-06")
  expect apply([
    Record { ..base, train: 10 },
    Record { ..base, train: 9 },
    Record { ..may_record(:cancel, 2, 5, "1"), train: 10 },
  ])
    == [
      Train { number: 9, period: week, runs: marks("11") },
      Train { number: 10, period: week, runs: marks("01") },
    ]
}

// These have few values, so that records often meet on a train, an issue and a day.
type Few = Int where 1 <= it <= 3

data Sketch { kind: Kind, train: Few, issue: Few, first: Few, marked: [Bool; 2] }
  where kind == :train or marked.has(true)

fn Sketch.record(self) -> Record {
  digits = day_string(@marked)
  Record { ..may_record(@kind, @issue, @first, digits), train: @train }
}

fn base_records() -> List<Record> {
  [1, 2, 3].map(train => Record { ..may_record(:train, 0, 1, "1010"), train })
}

test "shuffling or repeating records changes nothing, not even an error" (
  sketches: List<Sketch>,
  has_bases: Bool,
  seed: u16,
) {
  var input = sketches.map(sketch => sketch.record())
  if has_bases { input += base_records() }
  var rng = random.new(seed), shuffled = input + input.first_items(2)
  rng.shuffle(edit shuffled)
  expect outcome(shuffled) == outcome(input)
}

test "the result is that of applying the amendments one by one" (
  sketches: List<Sketch>,
  seed: u16,
) {
  var input = base_records(), expected = List.filled(3, marks("1010"))
  for at, sketch in sketches.filter(each_sketch => each_sketch.kind != :train) {
    input.push(Record { ..sketch.record(), issue: at + 1 })
    for offset, is_marked in sketch.marked {
      if is_marked {
        expected[sketch.train - 1][sketch.first - 1 + offset] = sketch.kind == :add
      }
    }
  }

  var rng = random.new(seed)
  rng.shuffle(edit input)
  expect apply(input).map(train => train.runs) == expected
}
