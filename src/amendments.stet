// Works out the days on which each train runs, from its records in any order.
part proofs/amendments

import time { Date, DayNumber }
import ./period { Period }
import ./records { Record }

// A train in the period of one of its train records. `runs` has an item for each day of the period.
pub data Train { number: Int, period: Period, runs: List<Bool> } where runs.size == period.size()

pub type Conflict =
  | disputed_day(DayNumber)
  | no_train_record(DayNumber)
  | overlapping_periods(Period, Period)

pub data TrainError { train: Int, conflict: Conflict }

TrainError is Shown {
  fn text(self) -> Text {
    problem = match @conflict {
      :disputed_day(day) =>
        "records with the same issue number disagree about {Date.from_day_number(day)}"
      :no_train_record(day) =>
        "{Date.from_day_number(day)} is amended, but no train record covers it"
      :overlapping_periods(a, b) => "the train records for {a} and for {b} overlap"
    }

    "train {@train}: {problem}"
  }
}

spec fn has_digit(record: Record, day: Int, is_one: Bool) -> Bool {
  record.period.first <= day <= record.period.last
    and record.marks[day - record.period.first] == is_one
}

spec fn says(record: Record, day: Int, runs: Bool) -> Bool {
  if record.kind == :train { return has_digit(record, day, runs) }
  has_digit(record, day, true) and runs == (record.kind == :add)
}

// One of the records says so, and all that say otherwise have lower issue numbers.
spec fn prevails(history: [Record], day: Int, runs: Bool) -> Bool {
  any record in history {
    says(record, day, runs) and every other in history {
      if says(other, day, not runs) { other.issue < record.issue }
    }
  }
}

spec fn follows_issues(history: [Record], dates: Period, runs: [Bool]) -> Bool {
  every at in 0..runs.size { prevails(history, dates.first + at, runs[at]) }
}

spec fn mentions(record: Record, day: Int) -> Bool {
  says(record, day, true) or says(record, day, false)
}

// The highest issue that mentions the day both has the train run and has it not run.
spec fn is_disputed(history: [Record], day: Int) -> Bool {
  any a in history {
    says(a, day, true)
      and (any b in history { says(b, day, false) and b.issue == a.issue })
      and every other in history {
        if mentions(other, day) { other.issue <= a.issue }
      }
  }
}

// A train record has this period.
spec fn is_train_period(history: [Record], dates: Period) -> Bool {
  any record in history { record.kind == :train and record.period == dates }
}

spec fn are_the_train_periods(history: [Record], periods: [Period]) -> Bool {
  every dates: Period { periods.has(dates) == is_train_period(history, dates) }
}

spec fn are_apart(periods: [Period]) -> Bool {
  every j in 0..periods.size {
    every i in 0..j { periods[i].last < periods[j].first }
  }
}

spec fn is_in_a_train_period(history: [Record], day: Int) -> Bool {
  any record in history {
    record.kind == :train and record.period.first <= day <= record.period.last
  }
}

spec fn is_stray(history: [Record], day: Int) -> Bool {
  (any record in history { mentions(record, day) }) and not is_in_a_train_period(history, day)
}

// They're different periods that share a day, and `a` is the earlier.
spec fn overlap(a: Period, b: Period) -> Bool {
  (a.first < b.first or (a.first == b.first and a.last < b.last)) and b.first <= a.last
}

// One train's records really have this conflict.
spec fn has_conflict(history: [Record], conflict: Conflict) -> Bool {
  match conflict {
    :disputed_day(day) => is_disputed(history, day)
    :no_train_record(day) => is_stray(history, day)
    :overlapping_periods(a, b) =>
      is_train_period(history, a) and is_train_period(history, b) and overlap(a, b)
  }
}

// Which conflict is reported if a train has several. The lowest rank comes first.
spec fn rank(conflict: Conflict) -> (Int, Int, Int, Int, Int) {
  match conflict {
    :overlapping_periods(a, b) => (0, b.first, b.last, a.first, a.last)
    :no_train_record(day) => (1, day, 0, 0, 0)
    :disputed_day(day) => (2, day, 0, 0, 0)
  }
}

spec fn is_first_conflict(history: [Record], conflict: Conflict) -> Bool {
  opaque
  has_conflict(history, conflict) and every other: Conflict {
    if has_conflict(history, other) { rank(conflict) <= rank(other) }
  }
}

spec fn is_consistent(history: [Record]) -> Bool {
  opaque
  every conflict: Conflict { not has_conflict(history, conflict) }
}

spec fn history_of(all_records: [Record], number: Int) -> [Record] {
  all_records.filter(record => record.train == number)
}

// Whether the record has the train run on this day, or none if it doesn't mention the day.
fn ruling(record: Record, day: Int) -> Bool? {
  if not record.period.has(day) { return none }
  is_marked = record.marks[day - record.period.first]
  match record.kind {
    :train => is_marked
    :add => if is_marked { true } else { none }
    :cancel => if is_marked { false } else { none }
  }
}

spec fn is_last_to_say(history: [Record], day: Int, runs: Bool, issue: Int) -> Bool {
  (issue == -1 or any record in history { says(record, day, runs) and record.issue == issue })
    and every record in history {
      if says(record, day, runs) { record.issue <= issue }
    }
}

// Whether a train with these records runs on this day. It's none if the highest issue that mentions
// the day contradicts itself, or if there's no such issue.
fn decide(history: [Record], day: Int) -> Bool? {
  claim (result == true) == prevails(history, day, true)
  claim (result == false) == prevails(history, day, false)
  claim if any record in history { mentions(record, day) } {
    (result is none) == is_disputed(history, day)
  }

  var last_for = -1, last_against = -1
  for at, record in history {
    invariant is_last_to_say(history[..at], day, true, last_for)
    invariant is_last_to_say(history[..at], day, false, last_against)

    runs = ruling(record, day) else continue
    if runs {
      last_for = max(last_for, record.issue)
    } else {
      last_against = max(last_against, record.issue)
    }
  }

  if last_for == last_against { none } else { last_for > last_against }
}

fn running_days(history: [Record], dates: Period) -> List<Bool> {
  proved require is_train_period(history, dates)
  claim if succeeds {
    result.size == dates.size() and follows_issues(history, dates, result)
  }

  claim if succeeds {
    every day in dates.first..dates.last + 1 { not is_disputed(history, day) }
  }

  claim if fails Conflict(conflict) {
    conflict is :disputed_day(day)
      and dates.has(day)
      and is_disputed(history, day)
      and every earlier in dates.first..day { not is_disputed(history, earlier) }
  }

  var runs = List<Bool>()
  for day in dates.first..=dates.last {
    runs.push(decide(history, day) else fail Conflict.disputed_day(day))
  }

  runs
}

// The periods of a train's train records, in order.
fn train_periods(history: [Record]) -> List<Period> {
  claim if succeeds { are_the_train_periods(history, result) and are_apart(result) }
  claim if fails Conflict(conflict) { is_first_conflict(history, conflict) }

  var periods = history.filter(record => record.kind == :train).map(record => record.period)
  periods.sort_by(dates => (dates.first, dates.last))
  periods.dedup()
  prove are_the_train_periods(history, periods)
  for at in 1..periods.size {
    if periods[at].first <= periods[at - 1].last {
      proof first_overlap_is_reported(history, periods, at)
      fail Conflict.overlapping_periods(periods[at - 1], periods[at])
    }
  }

  periods
}

// The first day that the record mentions outside all of these periods.
fn first_stray_day(record: Record, periods: [Period]) -> DayNumber? {
  claim if result is some(day) {
    mentions(record, day) and not periods.any(dates => dates.has(day))
  }

  claim every day in record.period.first..=record.period.last {
    if mentions(record, day) and not periods.any(dates => dates.has(day)) {
      result is some(first) and first <= day
    }
  }

  for day in record.period.first..=record.period.last {
    if ruling(record, day) is not none and not periods.any(dates => dates.has(day)) { return day }
  }

  none
}

fn earliest_stray_day(history: [Record], periods: [Period]) -> DayNumber? {
  proved require are_the_train_periods(history, periods)
  claim if result is some(day) { is_stray(history, day) }
  claim every day: DayNumber {
    if is_stray(history, day) { result is some(first) and first <= day }
  }

  history.filter_map(record => first_stray_day(record, periods)).min()
}

// Every day that the record mentions is in the period of a train that has its number.
spec fn is_covered(record: Record, trains: [Train]) -> Bool {
  every day in record.period.first..=record.period.last {
    if mentions(record, day) {
      any train in trains { train.number == record.train and train.period.has(day) }
    }
  }
}

// By number and then by period, so that no train is listed twice for one day.
spec fn is_in_order(trains: [Train]) -> Bool {
  every j in 0..trains.size {
    every i in 0..j {
      trains[i].number < trains[j].number
        or (trains[i].number == trains[j].number and trains[i].period.last < trains[j].period.first)
    }
  }
}

// If it's a train record, there's a train with its number and its period.
spec fn is_listed(record: Record, trains: [Train]) -> Bool {
  record.kind != :train or any train in trains {
    train.number == record.train and train.period == record.period
  }
}

// `history` is all the records that have this train number.
fn amend_train(number: Int, history: [Record]) -> List<Train> {
  claim if succeeds {
    every train in result {
      train.number == number
        and is_train_period(history, train.period)
        and follows_issues(history, train.period, train.runs)
    }
  }

  claim if succeeds {
    every record in history {
      if record.train == number { is_covered(record, result) and is_listed(record, result) }
    }
  }

  claim if succeeds { is_in_order(result) }
  claim if succeeds { is_consistent(history) }
  claim if fails Conflict(conflict) { is_first_conflict(history, conflict) }

  periods = train_periods(history)
  if earliest_stray_day(history, periods) is some(day) { fail Conflict.no_train_record(day) }

  var trains = List<Train>()
  for at, dates in periods {
    invariant trains.size == at
    invariant every i in 0..at {
      trains[i].number == number
        and trains[i].period == periods[i]
        and follows_issues(history, periods[i], trains[i].runs)
    }

    invariant every day: DayNumber {
      if periods[..at].any(earlier => earlier.has(day)) { not is_disputed(history, day) }
    }

    trains.push(Train { number, period: dates, runs: running_days(history, dates) })
  }

  trains
}

// It's the first conflict of the lowest train that has any.
spec fn is_first_error(all_records: [Record], error: TrainError) -> Bool {
  is_first_conflict(history_of(all_records, error.train), error.conflict)
    and every record in all_records {
      if record.train < error.train { is_consistent(history_of(all_records, record.train)) }
    }
}

pub fn apply(all_records: [Record]) -> List<Train> {
  claim if succeeds {
    every train in result {
      follows_issues(history_of(all_records, train.number), train.period, train.runs)
    }
  }

  // No record is dropped for want of a train or a day to apply it to.
  claim if succeeds {
    every record in all_records { is_covered(record, result) }
  }

  // Each train record's train is listed, once and in order, and no other is.
  claim if succeeds {
    every record in all_records { is_listed(record, result) }
  }

  claim if succeeds { is_in_order(result) }
  claim if succeeds {
    every train in result {
      is_train_period(history_of(all_records, train.number), train.period)
    }
  }

  // The records are refused just when a train's have a conflict, and the error names a real one.
  claim succeeds
    == every record in all_records { is_consistent(history_of(all_records, record.train)) }
  claim if fails TrainError(error) { is_first_error(all_records, error) }

  histories = all_records.group_by(record => record.train)
  var trains = List<Train>()
  numbers = histories.keys().sorted()
  for at, number in numbers {
    invariant every record in all_records {
      if numbers[..at].has(record.train) {
        is_covered(record, trains) and is_listed(record, trains)
      }
    }

    invariant every train in trains { numbers[..at].has(train.number) }
    invariant is_in_order(trains)
    invariant every done in numbers[..at] { is_consistent(history_of(all_records, done)) }

    history = histories.get(number) else panic("every key has a value")
    prove history == history_of(all_records, number)
    amended = amend_train(number, history) catch conflict {
      proof a_conflict_is_inconsistent(history, conflict)
      fail TrainError { train: number, conflict }
    }

    prove every record in all_records {
      if record.train == number { history.has(record) }
    }

    trains.append(amended)
  }

  trains
}

// No record is accepted for a train that doesn't exist, or without mentioning one of its days.
pub proof fn every_record_reaches_a_train(all_records: [Record], record: Record) {
  require all_records.has(record)
  claim if apply(all_records) returns trains {
    any train in trains {
      train.number == record.train
        and any day in train.period.first..=train.period.last { mentions(record, day) }
    }
  }
}

// Records give the same trains, or the same error, in any order and however often each arrives.
pub proof fn order_and_repeats_change_nothing(a: [Record], b: [Record]) {
  require every record in a { b.has(record) }
  require every record in b { a.has(record) }
  claim if apply(a) returns trains { apply(b) == trains }
  claim if apply(a) fails error { apply(b) fails other and other == error }

  if apply(a) returns x and apply(b) returns y { only_one_list_is_right(a, b, x, y) }

  prove every number: Int {
    is_consistent(history_of(a, number)) == is_consistent(history_of(b, number))
  } by {
    conflicts_are_the_same(history_of(a, number), history_of(b, number))
  }

  if apply(a) fails TrainError(x) and apply(b) fails TrainError(y) {
    only_one_error_is_right(a, b, x, y)
  }
}
