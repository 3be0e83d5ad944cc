// Lemmas for the claims in amendments.stet.
part of amendments

proof fn first_overlap_is_reported(history: [Record], periods: [Period], at: Int) {
  require are_the_train_periods(history, periods), 1 <= at < periods.size
  require every j in 0..periods.size {
    every i in 0..j {
      periods[i].first < periods[j].first
        or (periods[i].first == periods[j].first and periods[i].last < periods[j].last)
    }
  }

  require are_apart(periods[..at]), periods[at].first <= periods[at - 1].last
  claim is_first_conflict(history, :overlapping_periods(periods[at - 1], periods[at]))
}

proof fn a_conflict_is_inconsistent(history: [Record], conflict: Conflict) {
  require is_first_conflict(history, conflict)
  claim not is_consistent(history) and history.size > 0
}

spec fn have_same_records(a: [Record], b: [Record]) -> Bool {
  (every record in a { b.has(record) }) and every record in b { a.has(record) }
}

proof fn conflicts_are_the_same(a: [Record], b: [Record]) {
  require have_same_records(a, b)
  claim every conflict: Conflict { has_conflict(a, conflict) == has_conflict(b, conflict) }
  claim is_consistent(a) == is_consistent(b)
}

proof fn histories_are_the_same(a: [Record], b: [Record], number: Int) {
  require have_same_records(a, b)
  claim have_same_records(history_of(a, number), history_of(b, number))
}

proof fn no_lower_train_is_missed(a: [Record], b: [Record], x: TrainError, y: TrainError) {
  require have_same_records(a, b), is_first_error(a, x), is_first_error(b, y)
  claim x.train <= y.train

  conflicts_are_the_same(history_of(a, y.train), history_of(b, y.train))
}

proof fn only_one_error_is_right(a: [Record], b: [Record], x: TrainError, y: TrainError) {
  require have_same_records(a, b), is_first_error(a, x), is_first_error(b, y)
  claim x == y

  no_lower_train_is_missed(a, b, x, y)
  no_lower_train_is_missed(b, a, y, x)
  conflicts_are_the_same(history_of(a, x.train), history_of(b, x.train))
}

spec fn is_right_list(all_records: [Record], trains: [Train]) -> Bool {
  is_in_order(trains)
    and (every record in all_records { is_listed(record, trains) })
    and every train in trains {
      is_train_period(history_of(all_records, train.number), train.period)
        and follows_issues(history_of(all_records, train.number), train.period, train.runs)
    }
}

proof fn only_one_day_string_is_right(a: [Record], b: [Record], x: Train, y: Train) {
  require have_same_records(a, b), x.number == y.number, x.period == y.period
  require follows_issues(a, x.period, x.runs), follows_issues(b, y.period, y.runs)
  claim x == y
}

proof fn is_in_both_lists(a: [Record], b: [Record], x: [Train], y: [Train], train: Train) {
  require have_same_records(a, b), is_right_list(a, x), is_right_list(b, y), x.has(train)
  claim y.has(train)

  histories_are_the_same(a, b, train.number)
  prove any record in b {
    record.kind == :train and record.train == train.number and record.period == train.period
  }

  prove every other in y {
    if other.number == train.number and other.period == train.period { other == train }
  } by {
    only_one_day_string_is_right(
      history_of(a, train.number),
      history_of(b, train.number),
      train,
      other,
    )
  }
}

proof fn only_one_list_is_right(a: [Record], b: [Record], x: [Train], y: [Train]) {
  require have_same_records(a, b), is_right_list(a, x), is_right_list(b, y)
  claim x == y

  prove every train in x { y.has(train) } by { is_in_both_lists(a, b, x, y, train) }
  prove every train in y { x.has(train) } by { is_in_both_lists(b, a, y, x, train) }
}
