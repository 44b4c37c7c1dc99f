const weekday_names: [Str; 7] = [
  "Monday", "Tuesday", "Wednesday", "Thursday", "Friday", "Saturday", "Sunday",
]

// The days on which someone who read these words would expect a visit.
fn days_in(words: Str) -> List<Int> {
  var days = List<Int>()
  for part in words.split(';') {
    for day in 0..28 {
      is_in_week = words.starts_with("every ") or part.contains("{day / 7 + 1}")
      if is_in_week and part.contains(weekday_names[day % 7]) { days.push(day) }
    }
  }

  days.sorted()
}

test "a notice's words read back as the same days" (first_period: [Bool; 28]) {
  period = each(7, 14, 28)
  var days = List<Day>()
  for day in 0..28 {
    if first_period[day % period] { days.push(day) }
  }

  expect days_in(in_words(RegularDays(days))) == days.map(day => Int(day))
}

test "a weekday that misses one week isn't called every week" {
  expect in_words(RegularDays([0, 3, 7, 10, 14, 17, 21]))
    == "on Monday of weeks 1, 2, 3 and 4; Thursday of weeks 1, 2 and 3"
}
