// What the claims about queries and mutations say of the saved rows. None of this runs.
part of state

// ## Reading

// Each detail's reports are numbered from 0, with no gaps. `State.invariants` keeps this true.
pub spec fn State.is_numbered(self) -> Bool {
  every key: ReportKey {
    (id, field, position) = key
    if @reports.row(key) is not none and position != 0 {
      position > 0 and @reports.row((id, field, position - 1)) is not none
    }
  }
}

pub proof fn starts_numbered() { claim State {}.is_numbered() }

// These are all of that detail's reports and no others, each at the position in its key.
pub spec fn State.holds(self, place_id: Str, field: Field, reports: [Report]) -> Bool {
  if @is_numbered() {
    every key: ReportKey {
      if key.0 == place_id and key.1 == field.name { @reports.row(key) == reports.get(key.2) }
    }
  }
}

pub spec fn State.is_listed(self, place_id: Str) -> Bool {
  @places.row(place_id)?.is_hidden == false
}

pub spec fn State.is_visible_to(self, user: User?, place_id: Str) -> Bool {
  is_for_keeper = user is some(member) and member.role >= Role.keeper.rank()
  @is_listed(place_id) or (is_for_keeper and @places.row(place_id) is not none)
}

// This value, date and mark are the ones that follow from that detail's saved reports.
pub spec fn State.shows(self, place_id: Str, field: Field, shown: Accepted?) -> Bool {
  any saved: Detail {
    @holds(place_id, field, saved.reports) and saved.is_shown_as(shown)
  }
}

pub spec fn State.is_faithful(self, listing: Listing) -> Bool {
  every field: Field { @shows(listing.id, field, listing.details.get(field)) }
}

pub spec fn State.asks(self, member_id: Str, place_id: Str, field: Field, is_asked: Bool) -> Bool {
  any saved: Detail {
    @holds(place_id, field, saved.reports) and saved.should_ask(member_id) == is_asked
  }
}

pub spec fn State.has_said(self, member_id: Str, place_id: Str, field: Field, value: Str) -> Bool {
  any saved: Detail {
    @holds(place_id, field, saved.reports)
      and any report in saved.reports { report.author_id == member_id and report.value == value }
  }
}

// ## Changing

spec fn State.report_count(self, place_id: Str, field_name: Str) -> Int {
  @reports.count_in(:under((place_id, field_name)))
}

spec fn State.has_only_appended(self, before: State) -> Bool {
  every key: ReportKey {
    (id, field, position) = key
    (had, has) = (before.report_count(id, field), @report_count(id, field))
    had <= has and (@reports.row(key) == before.reports.row(key) or had <= position < has)
  }
}
