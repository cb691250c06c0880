// What the claims about queries and mutations say of the saved rows. None of this runs.
part of state

// ## Reading

// Each detail's reports are numbered from 0, with no gaps. `State.invariants` keeps this true.
pub spec fn State.is_numbered(self) -> Bool {
  every key: ReportKey {
    (id, field, position) = key
    if @reports.row(key) is not none and position != 0 {
      position > 0 and @reports.row((id, field, position - 1)) is not none
    }
  }
}

pub proof fn starts_numbered() { claim State {}.is_numbered() }

// These are all of that detail's reports and no others, each at the position in its key.
pub spec fn State.holds(self, place_id: Str, field: Field, reports: [Report]) -> Bool {
  if @is_numbered() {
    every key: ReportKey {
      if key.0 == place_id and key.1 == field.name { @reports.row(key) == reports.get(key.2) }
    }
  }
}

// ## Changing

spec fn State.report_count(self, place_id: Str, field_name: Str) -> Int {
  @reports.count_in(:under((place_id, field_name)))
}

spec fn State.has_only_appended(self, before: State) -> Bool {
  every key: ReportKey {
    (id, field, position) = key
    (had, has) = (before.report_count(id, field), @report_count(id, field))
    had <= has and (@reports.row(key) == before.reports.row(key) or had <= position < has)
  }
}
