// Opening hours. Two neighbors would hardly ever type them alike, so they pick days and times, and
// this writes those in just one way, as in "Mon–Fri 09:00–12:00, 13:00–17:00; Sat 10:00–14:00".
import time { TimeOfDay }

pub table Day | label: Str {
  monday      | "Mon"
  tuesday     | "Tue"
  wednesday   | "Wed"
  thursday    | "Thu"
  friday      | "Fri"
  saturday    | "Sat"
  sunday      | "Sun"
}

// If `closes` isn't later than `opens`, it's on the next day.
pub data Span { opens: TimeOfDay, closes: TimeOfDay }

// One line of a shop's sign.
pub data Opening { days: List<Day>, span: Span }

// Days in a row that have the same hours.
pub data Run { first: Day, last: Day, spans: List<Span> }

pub fn Run.days(self) -> List<Day> { Day.all.filter(day => Int(@first) <= Int(day) <= Int(@last)) }

pub fn Run.days_text(self) -> Text {
  if @first == @last { "{@first.label}" } else { "{@first.label}–{@last.label}" }
}

pub fn write(openings: [Opening]) -> Text {
  runs_of(openings)
    .map(run => "{run.days_text()} {run.spans.map(write_span).join(", ")}")
    .join("; ")
}

fn runs_of(openings: [Opening]) -> List<Run> {
  var runs = List<Run>()
  for day in Day.all {
    spans = spans_on(day, openings)
    if spans.is_empty() { continue }
    if runs.last() is some(run) and Int(run.last) + 1 == Int(day) and run.spans == spans {
      runs[runs.size - 1].last = day
    } else {
      runs.push(Run { first: day, last: day, spans })
    }
  }

  runs
}

fn spans_on(day: Day, openings: [Opening]) -> List<Span> {
  claim every when: When { any_covers(result, when) == reaches(openings, day, when) }

  var spans = List<Span>()
  for opening in openings {
    if opening.days.has(day) and not spans.has(opening.span) { spans.push(opening.span) }
  }

  spans.sorted_by(span => (span.opens, span.closes))
}

// Finds a day whose hours overlap, as when Saturday gets a line but isn't taken out of "Mon–Sat".
pub fn day_with_overlap(openings: [Opening]) -> Day? {
  Day.all.first_where(day => {
    spans = spans_on(day, openings)
    any i in 1..spans.size {
      not (spans[i - 1].opens < spans[i - 1].closes <= spans[i].opens)
    }
  })
}

pub data TooLong { day: Day }

// Makes one span of those that start on the same day and touch. No span can be over 24 hours.
pub fn join_touching(openings: [Opening]) -> List<Opening> {
  // Joining never changes when in the week a place is open.
  claim if succeeds {
    every day: Day {
      every at: TimeOfDay { is_open(result, day, at) == is_open(openings, day, at) }
    }
  }

  var joined = List<Opening>()
  for done, day in Day.all {
    invariant every it: Day {
      every when: When {
        reaches(joined, it, when) == (Int(it) < done and reaches(openings, it, when))
      }
    }

    spans = join_spans(spans_on(day, openings)) else fail TooLong { day }
    joined += spans.map(span => Opening { days: [day], span })
  }

  joined
}

// Takes one day's spans in order, and returns none if any would join into more than 24 hours.
fn join_spans(spans: [Span]) -> List<Span>? {
  claim if result is some(fewer) {
    every when: When { any_covers(fewer, when) == any_covers(spans, when) }
  }

  var joined = List<Span>()
  for span in spans {
    if joined.last() is some(last) and last.opens < last.closes and last.closes == span.opens {
      if last.opens < span.closes <= span.opens { return none }
      joined[joined.size - 1].closes = span.closes
    } else {
      joined.push(span)
    }
  }

  joined
}

fn write_span(span: Span) -> Text { "{write_time(span.opens)}–{write_time(span.closes)}" }

fn write_time(at: TimeOfDay) -> Text { "{at.hour.zero_pad(2)}:{at.minute.zero_pad(2)}" }

pub fn read(text: Str) -> List<Opening>? {
  (try read_runs(text)).flat_map(run => run.spans.map(span => Opening { days: run.days(), span }))
}

pub fn read_runs(text: Str) -> List<Run>? {
  var runs = List<Run>()
  for piece in text.split_text("; ") {
    (days, some(times)) = piece.cut(' ') else return none
    (first, last) = days.cut_text("–")
    var run = Run { first: try read_day(first), last: try read_day(last else first), spans: [] }
    if run.days().is_empty() { return none }
    for span in times.split_text(", ") { run.spans.push(try read_span(span)) }
    runs.push(run)
  }

  runs
}

fn read_day(text: Str) -> Day? { Day.all.first_where(day => day.label == text) }

fn read_span(text: Str) -> Span? {
  (opens, closes) = text.cut_text("–")
  Span { opens: try read_time(opens), closes: try read_time(try closes) }
}

// This refuses seconds, which would be lost when the hours are written.
fn read_time(text: Str) -> TimeOfDay? {
  at = try TimeOfDay.parse(text)
  if at.second == 0 and at.ms == 0 { at } else { none }
}

// ## What the claims mean by open

spec fn is_open(openings: [Opening], day: Day, at: TimeOfDay) -> Bool {
  day_before = Day.all[(Int(day) + 6) % 7]
  reaches(openings, day, When { at, is_next_day: false })
    or reaches(openings, day_before, When { at, is_next_day: true })
}

// A time on the day that a span starts, or on the one after.
spec data When { at: TimeOfDay, is_next_day: Bool }

spec fn reaches(openings: [Opening], from: Day, when: When) -> Bool {
  any opening in openings { opening.days.has(from) and opening.span.covers(when) }
}

spec fn any_covers(spans: [Span], when: When) -> Bool {
  any span in spans { span.covers(when) }
}

spec fn Span.covers(self, when: When) -> Bool {
  is_overnight = @closes <= @opens
  if when.is_next_day { return is_overnight and when.at < @closes }
  @opens <= when.at and (is_overnight or when.at < @closes)
}
