fn open(days: List<Day>, opens: Int, closes: Int) -> Opening {
  Opening { days, span: Span { opens: hour(opens), closes: hour(closes) } }
}

fn hour(number: Int) -> TimeOfDay { TimeOfDay.of(number, 0, 0) else panic("not an hour") }

test "days in a row with the same hours are joined, and a closed day parts them" {
  expect write([open([:monday, :tuesday, :thursday], 9, 17), open([:friday], 18, 2)])
    == "Mon–Tue 09:00–17:00; Thu 09:00–17:00; Fri 18:00–02:00"
}

test "the same hours come out alike, however they were entered" {
  by_shift = [open([:monday, :tuesday], 13, 17), open([:tuesday, :monday], 9, 12)]
  by_day = [open([:tuesday], 9, 12), open([:monday], 9, 12), open([:monday, :tuesday], 13, 17)]
  expect write(by_shift) == "Mon–Tue 09:00–12:00, 13:00–17:00"
  expect write(by_day) == write(by_shift)
}

test "hours that overlap are noticed" {
  expect day_with_overlap([open([:friday, :saturday], 9, 17), open([:saturday], 10, 14)])
    == :saturday
  expect day_with_overlap([open([:friday], 18, 2), open([:friday], 20, 22)]) == :friday
  expect day_with_overlap([open([:friday], 18, 2), open([:friday], 12, 15)]) is none
}

test "other text isn't read as hours" {
  expect read(each("", "Mon", "Mon 09:00", "Fri–Mon 09:00–17:00", "Mon 09:00–25:00", "9 to 5"))
    is none
}

test "what's written reads back with the same hours on each day" (lines: List<(Day, u8, u8)>) {
  if lines.is_empty() { return }
  openings = lines.map(((day, opens, closes)) => open([day], opens % 24, closes % 24))
  read_back = read(write(openings)) else panic("it can't be read")
  for day in Day.all { expect spans_on(day, read_back) == spans_on(day, openings) }
}
