// Weekdays and working hours, as people write them.
import ./calendar { Weekday }
import ./company { MinuteOfDay, Shift }

const list_separators = ascii_set(" ,;/")

// Reads names and ranges, such as "Mon-Wed, Friday". The result is in the week's order.
pub fn parse_weekdays(text: Str) -> List<Weekday>? {
  var is_named = [false; 7]
  for part in text.replace(" -", "-").replace("- ", "-").split_in(list_separators) {
    if part.is_empty() { continue }
    (from, to) = part.cut('-')
    first = Int(try parse_weekday(from))
    last = Int(try parse_weekday(to else from))
    for step in 0..=(last - first).floor_mod(7) { is_named[(first + step) % 7] = true }
  }

  weekdays = Weekday.all.filter(weekday => is_named[Int(weekday)])
  if weekdays.is_empty() { none } else { weekdays }
}

pub fn parse_weekday(text: Str) -> Weekday? {
  Weekday.all.first_where(weekday => {
    text.equals_no_case_ascii(weekday.short) or text.equals_no_case_ascii(weekday.long)
  })
}

// Reads hours such as "8:00-16:30".
pub fn parse_shift(text: Str) -> Shift? {
  (from, to) = text.cut('-')
  start = try parse_time(from)
  end = try parse_time(try to)
  if start < end { Shift { start, end } } else { none }
}

fn parse_time(text: Str) -> MinuteOfDay? {
  (hour_digits, some(minute_digits)) = text.trim().cut(':') else return none
  if hour_digits.size > 2 or minute_digits.size != 2 { return none }
  hour = try hour_digits.parse_digits(10)
  minute = try minute_digits.parse_digits(10)
  if minute < 60 { MinuteOfDay.of(hour * 60 + minute) } else { none }
}

expect parse_weekdays("friday, Mon - Tue") == [:monday, :tuesday, :friday]
expect parse_weekdays("Sat-Mon") == [:monday, :saturday, :sunday]
expect parse_weekdays("Wed/Wed") == [:wednesday]
expect parse_weekdays(each(",", "Mon-", "-Fri", "Mo", "Mon-Wed-Fri")) is none

expect parse_shift("8:00 - 16:30") == Shift { start: 480, end: 990 }
expect parse_shift("00:00-24:00") == Shift { start: 0, end: 1440 }

expect parse_shift(each("9:00-5:00", "9:00-9:00", "9-17", "9:00", "9:60-17:00", "9:00-24:01"))
  is none
