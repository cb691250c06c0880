import messages
import time { TimeOfDay }

test "no two sets of hours that differ are shown alike" with Intl = messages.English {} {
  times = List.filled_by(48, half => TimeOfDay.of(half / 2, half % 2 * 30, 0) else panic("no time"))
  spans = times.flat_map(opens => times.map(closes => hours.Span { opens, closes }))
  expect Set.of(spans.map(span_text)).size == spans.size
}
