// Runs of whole days.
import time { Date }

pub type Day = time.DayNumber

// The last day of a licence that has no end, which is 9999-12-31.
pub const end_of_time = 2_932_896

// Both ends are included. Forever is only an end, so no period starts then.
pub data Period { first: Day, last: Day } where first <= last and first < end_of_time

pub fn Period.overlaps(self, other: Period) -> Bool {
  @first <= other.last and other.first <= @last
}

pub fn Period.includes(self, other: Period) -> Bool {
  @first <= other.first and other.last <= @last
}

pub fn Period.day_count(self) -> Int { @last - @first + 1 }

pub spec fn has_day(periods: [Period], day: Int) -> Bool {
  any period in periods { period.first <= day <= period.last }
}

pub spec fn one_includes(periods: [Period], days: Period) -> Bool {
  any period in periods { period.includes(days) }
}

// Returns the runs of days that none of `taken` touches, earliest first.
pub fn Period.without(self, taken: [Period]) -> List<Period> {
  claim every day: Day {
    if day < end_of_time {
      has_day(result, day) == (@first <= day <= @last and not has_day(taken, day))
    }
  }

  // Each run is as long as it can be.
  claim every i in 1..result.size { result[i - 1].last + 1 < result[i].first }
  claim every days: Period {
    one_includes(result, days) == (@includes(days) and not taken.any(busy => busy.overlaps(days)))
  }

  claim never panics

  var free = List<Period>(), next: Int = @first
  in_order = taken.filter(busy => @overlaps(busy)).sorted_by(busy => busy.first)
  for at, busy in in_order {
    invariant @first <= next <= end_of_time + 1
    invariant every done in in_order[..at] { done.last < next }
    invariant every run in free { run.last + 1 < next }
    invariant every day: Day {
      has_day(free, day) == (@first <= day <= @last and day < next and not has_day(taken, day))
    }

    invariant every days: Period {
      one_includes(free, days)
        == (@includes(days) and days.first < next and not taken.any(other => other.overlaps(days)))
    }

    if next < busy.first { free.push(Period { first: next, last: busy.first - 1 }) }
    next = max(next, busy.last + 1)
  }

  if next <= @last and next < end_of_time { free.push(Period { first: next, last: @last }) }
  free
}

spec fn is_gap(whole: Period, taken: [Period], days: Period) -> Bool {
  whole.includes(days) and not taken.any(busy => busy.overlaps(days))
}

// Returns the earliest `day_count` days in a row that none of `taken` touches.
pub fn Period.first_gap(self, taken: [Period], day_count: Int) -> Period? {
  require day_count >= 1

  claim if result is some(gap) { gap.day_count() == day_count and is_gap(self, taken, gap) }
  claim every days: Period {
    if days.day_count() == day_count and is_gap(self, taken, days) {
      result is some(gap) and gap.first <= days.first
    }
  }

  claim never panics

  run = try @without(taken).first_where(run => run.day_count() >= day_count)
  Period { first: run.first, last: run.first + day_count - 1 }
}

pub fn day_text(day: Day) -> Text {
  if day == end_of_time { "forever" } else { "{Date.from_day_number(day)}" }
}

// Saved summaries are read back by these words. See summary_words before you change them.
pub fn Period.describe(self) -> Text {
  if @last == end_of_time { return "from {day_text(@first)}, with no end" }
  "{day_text(@first)} to {day_text(@last)}"
}

pub table Unreadable | message: Str {
  start              | "the start has to be a date such as 2027-03-01"
  end                | "the end has to be a date such as 2027-12-31, or forever"
  backwards          | "the end is before the start"
}

pub fn Period.parse(start: Str, end: Str) -> Period {
  first = parse_day(start) else fail Unreadable.start
  last = parse_day(end) else fail Unreadable.end
  if first == end_of_time { fail Unreadable.start }
  if last < first { fail Unreadable.backwards }
  Period { first, last }
}

fn parse_day(text: Str) -> Day? {
  if text.trim().equals_no_case_ascii("forever") { return end_of_time }
  (try Date.parse(text.trim())).day_number()
}
