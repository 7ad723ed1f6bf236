test "no text makes the reader panic" (text: Text) { _ = read(text) }

expect read("1970-01-02 01:05") == 1505
expect read("1970-01-02T01:05:59") == 1505
expect read("2/01/1970 1:05") == 1505

expect read("2026-02-30 10:00") is none
expect read("2026-02-03") is none
expect read("3/05/26 21:14") is none
expect read("3/05/2026 9:14 pm") is none
expect read("1969-12-31 23:59") is none

expect read("9999-12-31 23:59") == latest
expect read("10000-01-01 00:00") is none and read("1/01/10000 0:00") is none

expect [5, 1505, 50_000].map(last => days(0, last))
  == ["1 Jan 1970", "1–2 Jan 1970", "1 Jan 1970 to 4 Feb 1970"]

expect day_and_time(1505) == "2 Jan 1970, 01:05"

expect [0, 1, 119, 120, 2879, 2880].map(span)
  == ["under a minute", "1 minute", "119 minutes", "2 hours", "47 hours", "2 days"]

test "a time that's written in full reads back" (minute: u32) {
  if minute < 4_000_000_000 { expect read(in_full(minute)) == Int(minute) }
}
