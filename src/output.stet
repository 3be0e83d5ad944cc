// Assembles the lists that the commands print.
import parallel
import ./amendments { Train }
import ./headers { Header, Supplied, Topic }
import ./listing
import ./period { Period }
import ./reader
import ./search

pub fn list_days(trains: [Train]) -> Text {
  trains
    .map(train => listing.train_line(train.number, train.period, listing.day_string(train.runs)))
    .join("")
}

// Many trains run on the same days, and share one search.
fn describe_all(trains: [Train], supplied: Supplied) -> List<Text> {
  // Each train still gets the note that a search of its own would find.
  claim result.size == trains.size
  claim every at, train in trains {
    result[at] == search.describe(supplied.calendar(train.period), train.runs)
  }

  schedules: List<(Period, List<Bool>)> =
    Set.of(trains.map(train => (train.period, train.runs))).keys()
  notes = Map.of_pairs(parallel.map(schedules, schedule => {
    (schedule, search.describe(supplied.calendar(schedule.0), schedule.1))
  }))

  trains.map(train => notes.get((train.period, train.runs)) else panic("every train was described"))
}

// The headers come first, so that a list that's cut off never has a note without its header.
pub fn list_notes(trains: [Train], supplied: Supplied) -> Text {
  var note_lines = "", needed = Set<(Period, Topic)>()
  for at, note in describe_all(trains, supplied) {
    note_lines.add(listing.train_line(trains[at].number, trains[at].period, note))
    for topic in reader.topics(note) { needed.add((trains[at].period, topic)) }
  }

  keys = needed.keys().sorted_by(((dates, topic)) => (dates.first, dates.last, topic.sort_key()))
  header_lines = keys.map(((dates, topic)) => {
    days = supplied.days(dates, topic) else panic("a note only names what was supplied")
    headers.header_line(Header { period: dates, topic, days })
  })

  header_lines.join("") + note_lines
}
