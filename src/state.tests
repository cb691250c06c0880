// These tests break each rule in `State.rules` on purpose. The mutations never do, so nothing else
// would notice if a rule were weakened or removed.

const keeper = Role.keeper.rank()

fn sample_state() -> State {
  var sample = State {}
  sample.places.insert("bakery", Place {})
  sample.places.insert("spam", Place { is_hidden: true })
  sample
}

// Returns whether the rules let `user_id` make this edit to the sample.
fn is_allowed(user_id: Str, role: Int = 0, make_edit: fn(edit State)) -> Bool {
  before = sample_state()
  var after = copy before, tx = saved_state.fake_tx(user_id, Moment.epoch(), role)
  make_edit(edit after)
  saved_state.run_rules(before, after, edit tx)
  tx.broken_rule is none
}

test "only a keeper can set someone else's name" {
  expect is_allowed("ann", db => db.names.put("ann", "Ann"))
  expect not is_allowed("bo", db => db.names.put("ann", "Ann"))
  expect is_allowed("bo", keeper, db => db.names.put("ann", "Ann"))
}

test "a place is never erased, and only a keeper hides one or brings it back" {
  expect is_allowed("ann", db => db.places.put("cafe", Place {}))
  expect not is_allowed("kim", keeper, db => db.places.remove("bakery"))

  (id, is_hidden) = each(("bakery", true), ("spam", false))
  expect is_allowed("kim", keeper, db => db.places.put(id, Place { is_hidden }))
  expect not is_allowed("ann", db => db.places.put(id, Place { is_hidden }))
}
