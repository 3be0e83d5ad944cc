// Works out the days on which each train runs, from its records in any order.
import time { Date, DayNumber }
import ./period { Period }
import ./records { Record }

// A train in one timetable year. `runs` has an item for each day of the period.
pub data Train { number: Int, period: Period, runs: List<Bool> } where runs.size == period.size()

pub type Conflict =
  | disputed_day(DayNumber)
  | no_train_record(DayNumber)
  | overlapping_periods(Period, Period)

pub data TrainError { train: Int, conflict: Conflict }

TrainError is Shown {
  fn text(self) -> Text {
    problem = match @conflict {
      :disputed_day(day) =>
        "records with the same issue number disagree about {Date.from_day_number(day)}"
      :no_train_record(day) =>
        "{Date.from_day_number(day)} is amended, but no train record covers it"
      :overlapping_periods(a, b) => "the train records for {a} and for {b} overlap"
    }

    "train {@train}: {problem}"
  }
}

// Whether the record has the train run on this day, or none if it doesn't mention the day.
fn ruling(record: Record, day: Int) -> Bool? {
  if not record.period.has(day) { return none }
  is_marked = record.marks[day - record.period.first]
  match record.kind {
    :train => is_marked
    :add => if is_marked { true } else { none }
    :cancel => if is_marked { false } else { none }
  }
}

// Whether a train with these records runs on this day. It's none if the highest issue that mentions
// the day contradicts itself, or if there's no such issue.
fn decide(history: [Record], day: Int) -> Bool? {
  var last_for = -1, last_against = -1
  for record in history {
    runs = ruling(record, day) else continue
    if runs {
      last_for = max(last_for, record.issue)
    } else {
      last_against = max(last_against, record.issue)
    }
  }

  if last_for == last_against { none } else { last_for > last_against }
}

fn running_days(history: [Record], dates: Period) -> List<Bool> {
  var runs = List<Bool>()
  for day in dates.first..=dates.last {
    runs.push(decide(history, day) else fail Conflict.disputed_day(day))
  }

  runs
}

// The periods of a train's train records, in order. It has one for each timetable year.
fn timetable_years(history: [Record]) -> List<Period> {
  var years = history.filter(record => record.kind == :train).map(record => record.period)
  years.sort_by(year => (year.first, year.last))
  years.dedup()
  for at in 1..years.size {
    if years[at].first <= years[at - 1].last {
      fail Conflict.overlapping_periods(years[at - 1], years[at])
    }
  }

  years
}

// The first day that the record mentions outside all of these years.
fn first_stray_day(record: Record, years: [Period]) -> DayNumber? {
  for day in record.period.first..=record.period.last {
    if ruling(record, day) is not none and not years.any(year => year.has(day)) { return day }
  }

  none
}

// `history` is all the records that have this train number.
fn amend_train(number: Int, history: [Record]) -> List<Train> {
  years = timetable_years(history)
  if history.filter_map(record => first_stray_day(record, years)).min() is some(day) {
    fail Conflict.no_train_record(day)
  }

  years.map(year => Train { number, period: year, runs: running_days(history, year) })
}

// Returns the trains in order of their numbers, and then of their periods.
pub fn apply(all_records: [Record]) -> List<Train> {
  histories = all_records.group_by(record => record.train)
  var trains = List<Train>()
  for number in histories.keys().sorted() {
    history = histories.get(number) else panic("every key has a value")
    trains.append(amend_train(number, history) catch conflict {
      fail TrainError { train: number, conflict }
    })
  }

  trains
}
