// Reads reports such as "ann=A bo:B cy:B!", where = marks the opening one and ! a struck one. The
// first is made on day 0, the next on day 1, and so on.
pub fn detail_from(script: Str) -> Detail {
  var reports = List<Report>()
  for word in script.words() {
    is_opening = word.has('=')
    (author_id, some(value)) = word.cut(if is_opening { '=' } else { ':' }) else panic("no value")
    var report = Report { author_id, value: value[..1], at: day(reports.size), is_opening }
    if value.has('!') {
      report.strike = Strike { keeper_id: "kim", reason: "A typo" }
    }

    reports.push(report)
  }

  Detail(reports)
}

fn day(number: Int) -> Moment { Moment.epoch() + 24h * number }

fn shows(script: Str, value: Str, backed_on: Int, mark: Mark) -> Bool {
  detail_from(script).accepted() == Accepted { value, backed_at: day(backed_on), mark }
}

test "a value is twice checked once two different people back it" {
  expect detail_from(each("", "ann:A", "ann=A!")).accepted() is none
  expect shows("ann=A", "A", 0, :unconfirmed)
  expect shows("ann=A ann:A", "A", 1, :unconfirmed)
  expect shows("ann=A bo:a", "A", 1, :twice_checked)
}

test "a correction puts a value in doubt, and doesn't move its date" {
  expect shows("ann=A bo:A cy:B", "A", 1, :in_doubt)
  expect shows("ann=A cy:B bo:A di:A", "A", 3, :in_doubt)
}

test "a doubt ends when it's seconded, taken back, struck or overtaken" {
  expect shows("ann=A cy:B di:b", "B", 2, :twice_checked)
  expect shows("ann=A cy:B cy:A", "A", 2, :twice_checked)
  expect shows("ann=A bo:A cy:B!", "A", 1, :twice_checked)
  expect shows("ann=A bo:C cy:B di:C", "C", 3, :twice_checked)
}

test "backing that's struck or taken back no longer dates a value" {
  expect shows("ann=A bo:A cy:A!", "A", 1, :twice_checked)
  expect shows("ann=A bo:A cy:A cy:B", "A", 1, :in_doubt)
  expect shows("ann=A bo:B cy:B bo:C cy:D", "B", 2, :in_doubt)
}

test "each report has its fate" {
  detail = detail_from("ann=A bo:C bo:B cy:B di:A ed:D!")
  expect [0, 1, 2, 3, 4, 5].map(position => detail.fate(position).name).join(" ")
    == "outdated replaced backing backing waiting struck"
}

test "when a value comes back, its old backers don't" {
  expect detail_from("ann=A bo:B cy:B di:A ed:A").positions_of(:backing) == [3, 4]
}

fn asked(script: Str) -> Text {
  ["ann", "bo", "cy"].filter(name => detail_from(script).needs_check_from(name)).join(" ")
}

test "a second check is asked of just those who could give one" {
  expect asked(each("", "ann=A bo:A", "ann=A bo:B cy:B", "ann:A!")) == ""
  expect asked(each("ann=A", "ann:A", "ann=A bo:B!")) == "bo cy"
  expect asked("ann=A bo:B") == "ann cy"
  expect asked("ann=A bo:B ann:A") == "cy"
  expect asked("ann=A bo:B ann:A cy:C") == "ann"
}

test "a struck report is sealed even if it agreed, so that the reason stays private" {
  expect detail_from("ann=A bo:A").effect(1) == :backed
  expect detail_from("ann=A bo:A!").effect(1) == :unmatched
}

test "a report stays sealed if its value was only accepted before it, or without it" {
  expect detail_from("ann=A bo:B cy:B di:A").effect(3) == :unmatched
  expect detail_from("ann=A bo:B bo:C cy:B di:B").effect(1) == :unmatched
  expect detail_from("ann=A bo:B cy:A di:B").effect(2) == :backed
}

test "saved reports that differ in an apostrophe match, unless one was taken back" {
  var reports = detail_from("cy=A ann:B bo:C").reports
  (reports[1].value, reports[2].value) = ("Joe’s", "Joe's")
  expect Detail(reports).value() == "Joe’s"

  reports.push(Report { author_id: "ann", value: "A", at: day(3), withdraws_last: true })
  expect Detail(reports).value() == "A"
}
