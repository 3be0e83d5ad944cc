// A note is a list of clauses, and a train runs on each day that one of them covers.
import ./calendar { Calendar }
import ./pattern { Pattern }

// Days in a row, as positions in the period. Both ends are included.
pub data Span { first: Size, last: Size } where first <= last

pub fn Span.has(self, at: Int) -> Bool { @first <= at <= @last }

// "weekdays until June 30, except May 9, also May 10". A clause that only lists dates has the
// pattern `no_days`, and its dates are in `also`.
pub data Clause { pattern: Pattern, span: Span, except: List<Span> = [], also: List<Span> = [] }

pub const no_running_days = "never"

pub fn Clause.excepts(self, at: Int) -> Bool { @except.any(span => span.has(at)) }

pub fn Clause.covers(self, year: Calendar, at: Size) -> Bool {
  if @also.any(span => span.has(at)) { return true }
  @span.has(at) and @pattern.matches(year.days[at]) and not @excepts(at)
}
