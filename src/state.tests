// These tests break each rule in `State.rules` on purpose. The mutations never do, so nothing else
// would notice if a rule were weakened or removed.
const as_keeper = Role.keeper.rank()

const first_key: ReportKey = ("bakery", "phone", 0)
const next_key: ReportKey = ("bakery", "phone", 1)
const struck_key: ReportKey = ("bakery", "address", 0)

fn report_by(author_id: Str) -> Report {
  Report { author_id, value: "555 0100", at: Moment.epoch() }
}

// Ann has reported the bakery's phone number. Kim has struck another of her reports, and hidden a
// place.
fn sample_state() -> State {
  var sample = State {}
  sample.places.insert("bakery", Place {})
  sample.places.insert("spam", Place { is_hidden: true })
  sample.reports.insert(first_key, report_by("ann"))
  strike = Strike { keeper_id: "kim", reason: "That's no address" }
  sample.reports.insert(struck_key, Report { ..report_by("ann"), strike })
  sample
}

// Returns whether the rules let `user_id` make this edit to the sample.
fn is_allowed(user_id: Str, role: Int = 0, make_edit: fn(edit State)) -> Bool {
  before = sample_state()
  var after = copy before, tx = saved_state.fake_tx(user_id, Moment.epoch(), role)
  make_edit(edit after)
  saved_state.run_rules(before, after, edit tx)
  tx.broken_rule is none
}

test "only a keeper can set someone else's name" {
  expect is_allowed("ann", db => db.names.put("ann", "Ann"))
  expect not is_allowed("bo", db => db.names.put("ann", "Ann"))
  expect is_allowed("bo", as_keeper, db => db.names.put("ann", "Ann"))
}

test "a place is never erased, and only a keeper hides one or brings it back" {
  expect is_allowed("ann", db => db.places.put("cafe", Place {}))
  expect not is_allowed("kim", as_keeper, db => db.places.remove("bakery"))

  (id, is_hidden) = each(("bakery", true), ("spam", false))
  expect is_allowed("kim", as_keeper, db => db.places.put(id, Place { is_hidden }))
  expect not is_allowed("ann", db => db.places.put(id, Place { is_hidden }))
}

test "a new report is in its author's name, and dated now" {
  expect is_allowed("bo", db => db.reports.put(next_key, report_by("bo")))
  expect not is_allowed("kim", as_keeper, db => db.reports.put(next_key, report_by("bo")))
  misdated = Report { ..report_by("bo"), at: Moment.epoch() + 1h }
  expect not is_allowed("bo", db => db.reports.put(next_key, misdated))
}

test "a report is never rewritten or erased, even by a keeper who made it" {
  expect not is_allowed("ann", as_keeper, db => db.reports.remove(first_key))
  rewritten = Report { ..report_by("ann"), value: "555 0199" }
  expect not is_allowed("ann", as_keeper, db => db.reports.put(first_key, rewritten))
}

test "only a keeper strikes a report" {
  struck = Report { ..report_by("ann"), strike: Strike { keeper_id: "kim", reason: "A typo" } }
  expect is_allowed("kim", as_keeper, db => db.reports.put(first_key, struck))
  expect not is_allowed(each("ann", "bo"), db => db.reports.put(first_key, struck))
}

test "a strike is in its keeper's name, and only a keeper takes it off" {
  key = each(first_key, struck_key)
  forged = Report { ..report_by("ann"), strike: Strike { keeper_id: "kim", reason: "Made up" } }
  expect not is_allowed("lee", as_keeper, db => db.reports.put(key, forged))
  expect is_allowed("lee", as_keeper, db => db.reports.put(struck_key, report_by("ann")))
  expect not is_allowed(each("ann", "kim"), db => db.reports.put(struck_key, report_by("ann")))
}

test "only a new place gets opening values" {
  opening = Report { ..report_by("kim"), is_opening: true }
  expect not is_allowed("kim", as_keeper, db => db.reports.put(("bakery", "hours", 0), opening))
  expect is_allowed("kim", db => {
    db.places.put("cafe", Place {})
    db.reports.put(("cafe", "phone", 0), opening)
  })
}

test "a new report goes after its detail's others, on a listed place" {
  (id, position) = each(("bakery", -1), ("bakery", 2), ("spam", 0), ("nowhere", 0))
  expect not is_allowed("bo", db => db.reports.put((id, "phone", position), report_by("bo")))
}

test "a report can't follow a gap, even at the position that the count gives" {
  var before = sample_state()
  before.reports.insert(("bakery", "phone", 5), report_by("ann"))
  var after = copy before, tx = saved_state.fake_tx("bo", Moment.epoch())
  after.add_report(tx, "bakery", :phone, "555 0199")
  saved_state.run_rules(before, after, edit tx)
  expect tx.broken_rule is some(rule) and "{rule}".contains("with no gaps")
}

test "a member can make 500 reports in 24 hours" {
  var db = State {}, tx = saved_state.fake_tx("ann", Moment.epoch() + 48h)
  opening = Map.of([Field.title, Field.address], field => (field, Text("Elm")))
  for _ in 0..250 { _ = db.add_place(edit tx, opening) }
  expect db.add_place(edit tx, opening) fails e and e.message.contains("Try tomorrow")

  (author_id, later) = each(("bo", 0h), ("ann", 24h))
  db.check_daily_limit(saved_state.fake_tx(author_id, tx.now + later), adding: 500)
}
