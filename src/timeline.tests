import ./samples { day }

type DayOfMonth = Int where 2 <= it <= 9
data Ends { first: DayOfMonth?, last: DayOfMonth? }

fn october(number: Int) -> Date { day("10-{number.zero_pad(2)}") }

test "a row is refused just when it shares a day, and is found on each of its days" (
  drawn: List<Ends>,
) {
  var timeline = Timeline<Text>(), line_by_day = Map<Int, Int>()
  for line, ends in drawn {
    days =
      List.filled_by(10, at => at + 1).filter(n => (ends.first else 1) <= n <= (ends.last else 10))
    (first_day, last_day) = (ends.first.map(n => october(n)), ends.last.map(n => october(n)))
    expect (period_of(first_day, last_day) is none) == days.is_empty()
    period = period_of(first_day, last_day) else continue

    timeline.add(Row { line, period, value: "row {line}" }) catch overlap {
      expect days.any(n => line_by_day.get(n) == overlap.line)
      continue
    }

    for n in days {
      expect not line_by_day.has(n)
      line_by_day[n] = line
    }
  }

  for n in 1..=10 {
    expect timeline.on(october(n))?.value == line_by_day.get(n).map(line => "row {line}")
  }
}

test "an open end reaches any day" {
  var timeline = Timeline<Text>()
  timeline.add(Row { line: 2, period: Period { first_day: day("10-06") }, value: "new" })
  timeline.add(Row { line: 3, period: Period { last_day: day("10-05") }, value: "old" })
  expect timeline.on(Date { year: 1, month: 1, day: 1 })?.value == "old"
  expect timeline.on(Date { year: 9999, month: 12, day: 31 })?.value == "new"
}
