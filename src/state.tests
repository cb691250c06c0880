// These tests break each rule in `State.rules` on purpose. The mutations never do, so nothing else
// would notice if a rule were weakened or removed.
import sim

const as_keeper = Role.keeper.rank()

const first_key: ReportKey = ("bakery", "phone", 0)
const next_key: ReportKey = ("bakery", "phone", 1)
const struck_key: ReportKey = ("bakery", "address", 0)

fn report_by(author_id: Str) -> Report {
  Report { author_id, value: "555 0100", at: Moment.epoch() }
}

// Ann has reported the bakery's phone number. Kim has struck another of her reports, and hidden a
// place.
fn sample_state() -> State {
  var sample = State {}
  sample.places.insert("bakery", Place {})
  sample.places.insert("spam", Place { is_hidden: true })
  sample.reports.insert(first_key, report_by("ann"))
  strike = Strike { keeper_id: "kim", reason: "That's no address" }
  sample.reports.insert(struck_key, Report { ..report_by("ann"), strike })
  sample
}

// Returns whether the rules let `user_id` make this edit to the sample.
fn is_allowed(user_id: Str, role: Int = 0, make_edit: fn(edit State)) -> Bool {
  before = sample_state()
  var after = copy before, tx = saved_state.fake_tx(user_id, Moment.epoch(), role)
  make_edit(edit after)
  saved_state.run_rules(before, after, edit tx)
  tx.broken_rule is none
}

test "only a keeper can set someone else's name" {
  expect is_allowed("ann", db => db.names.put("ann", "Ann"))
  expect not is_allowed("bo", db => db.names.put("ann", "Ann"))
  expect is_allowed("bo", as_keeper, db => db.names.put("ann", "Ann"))
}

test "a place is never erased, and only a keeper hides one or brings it back" {
  expect is_allowed("ann", db => db.places.put("cafe", Place {}))
  expect not is_allowed("kim", as_keeper, db => db.places.remove("bakery"))

  (id, is_hidden) = each(("bakery", true), ("spam", false))
  expect is_allowed("kim", as_keeper, db => db.places.put(id, Place { is_hidden }))
  expect not is_allowed("ann", db => db.places.put(id, Place { is_hidden }))
}

test "a new report is in its author's name, and dated now" {
  expect is_allowed("bo", db => db.reports.put(next_key, report_by("bo")))
  expect not is_allowed("kim", as_keeper, db => db.reports.put(next_key, report_by("bo")))
  misdated = Report { ..report_by("bo"), at: Moment.epoch() + 1h }
  expect not is_allowed("bo", db => db.reports.put(next_key, misdated))
}

test "a report is never rewritten or erased, even by a keeper who made it" {
  expect not is_allowed("ann", as_keeper, db => db.reports.remove(first_key))
  rewritten = Report { ..report_by("ann"), value: "555 0199" }
  expect not is_allowed("ann", as_keeper, db => db.reports.put(first_key, rewritten))
}

test "only a keeper strikes a report" {
  struck = Report { ..report_by("ann"), strike: Strike { keeper_id: "kim", reason: "A typo" } }
  expect is_allowed("kim", as_keeper, db => db.reports.put(first_key, struck))
  expect not is_allowed(each("ann", "bo"), db => db.reports.put(first_key, struck))
}

test "a strike is in its keeper's name, and only a keeper takes it off" {
  key = each(first_key, struck_key)
  forged = Report { ..report_by("ann"), strike: Strike { keeper_id: "kim", reason: "Made up" } }
  expect not is_allowed("lee", as_keeper, db => db.reports.put(key, forged))
  expect is_allowed("lee", as_keeper, db => db.reports.put(struck_key, report_by("ann")))
  expect not is_allowed(each("ann", "kim"), db => db.reports.put(struck_key, report_by("ann")))
}

test "only a new place gets opening values" {
  opening = Report { ..report_by("kim"), is_opening: true }
  expect not is_allowed("kim", as_keeper, db => db.reports.put(("bakery", "hours", 0), opening))
  expect is_allowed("kim", db => {
    db.places.put("cafe", Place {})
    db.reports.put(("cafe", "phone", 0), opening)
  })
}

test "a new report goes after its detail's others, on a listed place" {
  (id, position) = each(("bakery", -1), ("bakery", 2), ("spam", 0), ("nowhere", 0))
  expect not is_allowed("bo", db => db.reports.put((id, "phone", position), report_by("bo")))
}

test "a report can't follow a gap, even at the position that the count gives" {
  var before = sample_state()
  before.reports.insert(("bakery", "phone", 5), report_by("ann"))
  var after = copy before, tx = saved_state.fake_tx("bo", Moment.epoch())
  after.add_report(tx, "bakery", :phone, "555 0199")
  saved_state.run_rules(before, after, edit tx)
  expect tx.broken_rule is some(rule) and "{rule}".contains("with no gaps")
}

test "only a report's author says no for it, and nobody takes that back" {
  key: PairKey = ("bakery", "phone", 0, 1)
  expect is_allowed("ann", db => db.denials.put(key, ()))
  expect not is_allowed("kim", as_keeper, db => db.denials.put(key, ()))

  var before = sample_state(), tx = saved_state.fake_tx("ann", Moment.epoch(), as_keeper)
  before.denials.put(key, ())
  var after = copy before
  after.denials.remove(key)
  saved_state.run_rules(before, after, edit tx)
  expect tx.broken_rule is not none
}

test "only a keeper pairs two reports or undoes that, and never one of her own" {
  (user_id, role, may) = each(
    ("kim", as_keeper, true),
    ("kim", 0, false),
    ("ann", as_keeper, false),
    ("bo", as_keeper, false),
  )
  unpaired = state_after([("ann", "555 0177"), ("bo", "555 0199")])
  var paired = copy unpaired
  paired.pairings.put(("bakery", "phone", 1, 2), ())
  for (before, after) in [(copy unpaired, copy paired), (paired, unpaired)] {
    var tx = saved_state.fake_tx(user_id, Moment.epoch(), role)
    saved_state.run_rules(before, after, edit tx)
    expect (tx.broken_rule is none) == may
  }
}

test "a member can make 500 reports in 24 hours" {
  var db = State {}, tx = saved_state.fake_tx("ann", Moment.epoch() + 48h)
  opening = Map.of([Field.title, Field.address], field => (field, Text("Elm")))
  for _ in 0..250 { _ = db.add_place(edit tx, opening) }
  expect db.add_place(edit tx, opening) fails e and e.message.contains("Try tomorrow")

  (author_id, later) = each(("bo", 0h), ("ann", 24h))
  db.check_daily_limit(saved_state.fake_tx(author_id, tx.now + later), adding: 500)
}

// The inputs that a refusal names. It's empty if the reports are saved.
fn refused_of(edit db: State, tx: saved_state.Tx, fields: [Field]) -> List<Text> {
  (had, found) = (db.reports.size(), Map.of(fields, field => (field, Text("Elm"))))
  db.add_reports(tx, "bakery", found) catch error {
    expect db.reports.size() == had
    return [error.field else ""] + (error.others else []).map(it => it.field else "")
  }

  expect db.reports.size() == had + fields.size
  []
}

test "each of several details counts once toward the 500, and those that don't fit are named" {
  var db = State {}, tx = saved_state.fake_tx("ann", Moment.epoch() + 48h)
  for _ in 0..497 {
    _ = db.add_place(edit tx, Map.of([Field.title], it => (it, Text("Elm"))))
  }

  expect refused_of(edit db, tx, [:title, :kind, :address, :phone, :hours]) == ["phone", "hours"]
  expect refused_of(edit db, tx, [:title, :kind, :address]) == []
  expect refused_of(edit db, tx, [:title, :kind]) == ["title", "kind"]

  (author_id, later) = each(("bo", 0h), ("ann", 24h))
  expect refused_of(edit db, saved_state.fake_tx(author_id, tx.now + later), Field.all) == []
}

test "each counts once toward its own detail's ten too" {
  var db = State {}, tx = saved_state.fake_tx("ann", Moment.epoch() + 48h)
  for _ in 0..10 { expect refused_of(edit db, tx, [:kind, :phone]) == [] }
  expect refused_of(edit db, tx, [:title, :kind, :address, :phone]) == ["kind", "phone"]
  expect db.add_report(tx, "bakery", :phone, "555 0100") fails e and e.message.contains("10 times")

  (author_id, later) = each(("bo", 0h), ("ann", 24h))
  expect refused_of(edit db, saved_state.fake_tx(author_id, tx.now + later), Field.all) == []
}

// Returns whether the rules would let a new route save this report.
fn may_append(before: State, id: Str, report: Report, field: Field = :phone) -> Bool {
  var after = copy before, tx = saved_state.fake_tx(report.author_id, report.at)
  after.append(id, field, report)
  saved_state.run_rules(before, after, edit tx)
  tx.broken_rule is none
}

// The bakery is added with 555 0100, and then each author reports her number.
fn state_after(reports: [(Str, Str)]) -> State {
  var db = State {}
  db.places.insert("bakery", Place {})
  db.reports.insert(first_key, Report { ..report_by("ed"), is_opening: true })
  for (author_id, number) in reports {
    db.add_report(saved_state.fake_tx(author_id, Moment.epoch()), "bakery", :phone, number)
  }

  db
}

test "no route can keep a sealed correction that its author has taken back" {
  db = state_after([
    ("ann", "555 0177"), ("bo", "555 0199"), ("cy", "555 0199"), ("di", "555 0177"),
  ])
  report = Report { ..report_by("di"), value: "555 0199" }
  expect may_append(db, "bakery", Report { ..report, withdraws_last: true })
  expect not may_append(db, "bakery", Report { ..report, withdraws_last: false })
}

test "no route can let one person undo a change by changing her mind" {
  db = state_after([("ann", "555 0199"), ("bo", "555 0199")])
  report = Report { ..report_by("ann"), value: "555 0177" }
  expect may_append(db, "bakery", Report { ..report, withdraws_last: false })
  expect not may_append(db, "bakery", Report { ..report, withdraws_last: true })
}

test "of two reports in one change, the second withdraws the first just if that's sealed" {
  before = state_after([("ann", "555 0199")])
  (first, withdraws_last) = (each("555 0199", "555 0177"), each(false, true))
  var after = copy before, tx = saved_state.fake_tx("bo", Moment.epoch())
  after.add_report(tx, "bakery", :phone, first)
  after.append("bakery", :phone, Report { ..report_by("bo"), withdraws_last })
  saved_state.run_rules(before, after, edit tx)
  expect (tx.broken_rule is none) == (withdraws_last == (first == "555 0177"))
}

test "an opening value withdraws nothing" {
  expect not is_allowed("ann", db => {
    db.places.put("cafe", Place {})
    db.append("cafe", :phone, Report { ..report_by("ann"), is_opening: true, withdraws_last: true })
  })
}

// ## Reports and strikes in any order

type Neighbor = ann | bo | cy | di
type Answer = a | b | c
type Step = report(Neighbor, Answer) | toggle(u8)
type Steps = List<Step> where it.size <= 40

// Ann adds a place, and each step comes a day later. `watch` gets the detail before and after it.
// Returns what's saved at the end, and the place's id.
fn follow(steps: [Step], watch: fn(Detail, Detail)) -> (State, Text) {
  var db = State {}, tx = saved_state.fake_tx("ann", Moment.epoch() + 24h)
  id = db.add_place(edit tx, Map.of([Field.title], field => (field, Text("a"))))
  for step in steps {
    before = db.detail(id, :title)
    match step {
      :report(neighbor, answer) => {
        tx = saved_state.fake_tx(neighbor.name, tx.now + 24h)
        db.add_report(tx, id, :title, answer.name)
      }
      :toggle(pick) => _ = db.reports.update((id, "title", Int(pick) % before.reports.size), it => {
        it.strike = if it.strike is none { Strike { keeper_id: "kim", reason: "No" } } else { none }
      })
    }

    watch(before, db.detail(id, :title))
  }

  (db, id)
}

fn latest_reports(detail: Detail) -> List<Report> {
  Map.of(detail.reports, report => (copy report.author_id, copy report)).values()
}

// The claims look at one list of reports at a time. This remembers what neighbors have been shown.
test "a value that's new to everyone is in two people's latest reports" (steps: Steps) {
  var published = Set<Text>()
  _ = follow(steps, (before, after) => {
    for position, report in before.reports {
      if before.effect(position) is not :unmatched { _ = published.add(report.value) }
    }

    for position, report in after.reports {
      if after.effect(position) is :unmatched or published.has(report.value) { continue }
      expect latest_reports(after).count(it => it.value == report.value and it.strike is none) >= 2
    }
  })
}

test "a correction that's taken back while it's waiting stays sealed" (steps: Steps) {
  var taken_back = List<Size>()
  _ = follow(steps, (before, after) => {
    taken_back += before.positions_of(:waiting).filter(it => after.fate(it) is :replaced)
    for position in taken_back { expect after.effect(position) is :unmatched }
  })
}

test "the store takes a report just if it withdraws a sealed one and no other" (steps: Steps) {
  (db, id) = follow(steps, (_, _) => {})
  detail = db.detail(id, :title)
  for neighbor in Neighbor.all {
    last = detail.reports.find_last_where(it => it.author_id == neighbor.name)
    is_sealed = last.map(position => detail.effect(position)) == :unmatched
    for withdraws_last in [false, true] {
      report = Report { ..report_by(neighbor.name), withdraws_last }
      expect may_append(db, id, report, :title) == (withdraws_last == is_sealed)
    }
  }
}

// Returns the bytes that a read allocates, which follow its work and are the same on every machine.
fn cost_of_reading(values: [Text]) -> Int {
  var db = sample_state()
  for day, value in values {
    db.add_report(saved_state.fake_tx("bo", Moment.epoch() + 24h * day), "bakery", :title, value)
  }

  sim.bytes_allocated(() => { expect db.detail("bakery", :title).accepted() is none })
}

// Both are 336 bytes, but the Greek letter is among the slowest to compare.
test "corrections that were taken back cost a reader no more for being hard to compare" {
  [plain, hard] = ["abc", "ᾂ"].map(letters => {
    cost_of_reading(List.filled_by(100, number => "{letters.repeat(112)}{number}"))
  }) else panic("there are two")

  expect hard <= plain + plain / 2
}
