// What one entry of the contract says from day to day, such as a bracket's price.
import time { Date }

// Both days are included, and none leaves that end open.
pub data Period { first_day: Date? = none, last_day: Date? = none }
  where not is_before(@last_day, @first_day)

fn is_before(last_day: Date?, first_day: Date?) -> Bool {
  last_day is some(last) and first_day is some(first) and last < first
}

// It's none if the last day is before the first.
pub fn period_of(first_day: Date?, last_day: Date?) -> Period? {
  if is_before(last_day, first_day) { none } else { Period { first_day, last_day } }
}

spec fn includes(period: Period, day: Date) -> Bool {
  (period.first_day else day) <= day and day <= (period.last_day else day)
}

spec fn overlap(a: Period, b: Period) -> Bool {
  not is_before(a.last_day, b.first_day) and not is_before(b.last_day, a.first_day)
}

// `line` is where its file has it.
pub data Row<T> { line: Int, period: Period, value: T }

pub type Timeline<T> { pub readonly rows: List<Row<T>> = [] }
  // Each row ends before the next begins, so no day has two.
  claim every later in 0..@rows.size {
    every earlier in 0..later {
      is_before(@rows[earlier].period.last_day, @rows[later].period.first_day)
    }
  }

// It's the value of each row that includes the day, and is none just when no row does.
pub spec fn is_in_force<T: Equal>(value: T?, timeline: Timeline<T>, day: Date) -> Bool {
  (value is none) == timeline.rows.all(row => not includes(row.period, day))
    and every row in timeline.rows {
      if includes(row.period, day) { value == row.value }
    }
}

pub fn Timeline.new() -> Timeline<T> { Timeline {} }

// Returns the row that's in force on that day.
pub fn Timeline.on(self, day: Date) -> read Row<T>? {
  claim match result {
    none => every row in @rows { not includes(row.period, day) }
    some(found) => includes(found.period, day) and any row in @rows { identical(row, found) }
  }

  claim every row in @rows {
    if includes(row.period, day) { result is some(found) and identical(found, row) }
  }

  row = try @rows.get(@count_ended_before(day))
  if is_before(day, row.period.first_day) { none } else { row }
}

// Whether a row is in force on `from` or later, but before `before`. None leaves that end open.
pub fn Timeline.has_row_between(self, from: Date?, before: Date?) -> Bool {
  claim every day: Date {
    if (from else day) <= day and not is_reached(before, day) and @on(day) is not none { result }
  }

  row = @rows.get(@count_ended_before(from)) else return false
  not (row.period.first_day is some(first) and is_reached(before, first))
}

fn is_reached(limit: Date?, day: Date) -> Bool { limit is some(end) and end <= day }

// The days on which a row comes into force, or is first out of it.
pub fn Timeline.days_of_change(self) -> List<Date> {
  @rows.filter_map(row => row.period.first_day)
    + @rows.filter_map(row => row.period.last_day?.plus_days(1))
}

// It holds the line and the days of the row that was there first.
pub data Overlap { line: Int, period: Period }

pub fn Timeline.add(edit self, take row: Row<T>) {
  // A row is refused just when it overlaps another, and otherwise is added to the rest.
  claim fails == any other in old @rows { overlap(other.period, old row.period) }
  claim if succeeds {
    any at in 0..@rows.size {
      identical(@rows[at], old row) and identical(@rows.without(at), old @rows)
    }
  }

  at = @count_ended_before(row.period.first_day)
  if @rows.get(at) is some(next) and not is_before(row.period.last_day, next.period.first_day) {
    fail Overlap { line: next.line, period: next.period }
  }

  @rows.insert(at, row)
}

fn Timeline.count_ended_before(self, day: Date?) -> Int {
  @rows.partition_point(row => is_before(row.period.last_day, day))
}
