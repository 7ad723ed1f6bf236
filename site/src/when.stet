// Reads and writes the times on the cameras' clocks.
import time
import ./survey { Minute }

// The last minute of the year 9999. No later time can be read, and none before 1970.
pub const latest: Minute = 4_223_371_679

// Reads "2026-05-03 21:14", or "3/05/2026 21:14" with the day first, as a spreadsheet in New
// Zealand saves it. Any seconds are dropped.
pub fn read(text: Str) -> Minute? {
  [day, clock] = text.replace("T", " ").words().list() else return none
  date = try read_date(day)
  time_of_day = try time.TimeOfDay.parse(if clock.find(':') == 1 { "0{clock}" } else { "{clock}" })
  Minute.of(date.at(time_of_day).seconds().floor_div(60))
}

fn read_date(text: Str) -> time.Date? {
  [day, month, year] = text.split('/').list() else return time.Date.parse(text)
  time.Date.of(try year.to_int(), try month.to_int(), try day.to_int())
}

fn date_of(minute: Minute) -> time.Date { time.date(Moment.from_seconds(minute * 60)) }

fn clock(minute: Minute) -> Text {
  "{(minute / 60 % 24).zero_pad(2)}:{(minute % 60).zero_pad(2)}"
}

// As in "2026-05-03 21:14".
pub fn in_full(minute: Minute) -> Text { "{date_of(minute)} {clock(minute)}" }

// As in "3 May 2026".
pub fn day(minute: Minute) -> Text {
  date = date_of(minute)
  "{date.day} {time.month_names[date.month - 1].first_bytes(3)} {date.year}"
}

// As in "3–9 May 2026", or "30 Apr 2026 to 9 May 2026".
pub fn days(first: Minute, last: Minute) -> Text {
  (from, to) = (date_of(first), date_of(last))
  if from == to { return day(first) }
  if from.year_month() == to.year_month() { return "{from.day}–{day(last)}" }
  "{day(first)} to {day(last)}"
}

// As in "3 May 2026, 21:14".
pub fn day_and_time(minute: Minute) -> Text { "{day(minute)}, {clock(minute)}" }

// A length of time, which is rounded down to the hour or the day if it's long.
pub fn span(minutes: Int) -> Text {
  if minutes == 0 { return "under a minute" }
  if minutes < 120 { return minutes.with_noun("minute", "minutes") }
  if minutes < 48 * 60 { return "{minutes / 60} hours" }
  "{minutes / (24 * 60)} days"
}
