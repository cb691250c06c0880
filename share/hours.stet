// Opening hours. Two neighbors would hardly ever type them alike, so they pick days and times, and
// this writes those in just one way, as in "Mon–Fri 09:00–12:00, 13:00–17:00; Sat 10:00–14:00".
import time { TimeOfDay }

pub table Day | label: Str {
  monday      | "Mon"
  tuesday     | "Tue"
  wednesday   | "Wed"
  thursday    | "Thu"
  friday      | "Fri"
  saturday    | "Sat"
  sunday      | "Sun"
}

// If `closes` isn't later than `opens`, it's on the next day.
pub data Span { opens: TimeOfDay, closes: TimeOfDay }

// One line of a shop's sign.
pub data Opening { days: List<Day>, span: Span }

// Days in a row that have the same hours.
pub data Run { first: Day, last: Day, spans: List<Span> }

pub fn Run.days(self) -> List<Day> { Day.all.filter(day => Int(@first) <= Int(day) <= Int(@last)) }

pub fn Run.days_text(self) -> Text {
  if @first == @last { "{@first.label}" } else { "{@first.label}–{@last.label}" }
}

pub fn write(openings: [Opening]) -> Text {
  runs_of(openings)
    .map(run => "{run.days_text()} {run.spans.map(write_span).join(", ")}")
    .join("; ")
}

fn runs_of(openings: [Opening]) -> List<Run> {
  var runs = List<Run>()
  for day in Day.all {
    spans = spans_on(day, openings)
    if spans.is_empty() { continue }
    if runs.last() is some(run) and Int(run.last) + 1 == Int(day) and run.spans == spans {
      runs[runs.size - 1].last = day
    } else {
      runs.push(Run { first: day, last: day, spans })
    }
  }

  runs
}

fn spans_on(day: Day, openings: [Opening]) -> List<Span> {
  var spans = List<Span>()
  for opening in openings {
    if opening.days.has(day) and not spans.has(opening.span) { spans.push(opening.span) }
  }

  spans.sorted_by(span => (span.opens, span.closes))
}

// Finds a day whose hours overlap, as when Saturday gets a line but isn't taken out of "Mon–Sat".
pub fn day_with_overlap(openings: [Opening]) -> Day? {
  Day.all.first_where(day => {
    spans = spans_on(day, openings)
    any i in 1..spans.size {
      not (spans[i - 1].opens < spans[i - 1].closes <= spans[i].opens)
    }
  })
}

fn write_span(span: Span) -> Text { "{write_time(span.opens)}–{write_time(span.closes)}" }

fn write_time(at: TimeOfDay) -> Text { "{at.hour.zero_pad(2)}:{at.minute.zero_pad(2)}" }

pub fn read(text: Str) -> List<Opening>? {
  (try read_runs(text)).flat_map(run => run.spans.map(span => Opening { days: run.days(), span }))
}

pub fn read_runs(text: Str) -> List<Run>? {
  var runs = List<Run>()
  for piece in text.split_text("; ") {
    (days, some(times)) = piece.cut(' ') else return none
    (first, last) = days.cut_text("–")
    var run = Run { first: try read_day(first), last: try read_day(last else first), spans: [] }
    if run.days().is_empty() { return none }
    for span in times.split_text(", ") { run.spans.push(try read_span(span)) }
    runs.push(run)
  }

  runs
}

fn read_day(text: Str) -> Day? { Day.all.first_where(day => day.label == text) }

fn read_span(text: Str) -> Span? {
  (opens, closes) = text.cut_text("–")
  Span { opens: try read_time(opens), closes: try read_time(try closes) }
}

// This refuses seconds, which would be lost when the hours are written.
fn read_time(text: Str) -> TimeOfDay? {
  at = try TimeOfDay.parse(text)
  if at.second == 0 and at.ms == 0 { at } else { none }
}
