// What the claims about queries and mutations say of the saved rows. None of this runs.
part of state

// ## Reading

// Each detail's reports are numbered from 0, with no gaps. `State.invariants` keeps this true.
pub spec fn State.is_numbered(self) -> Bool {
  every key: ReportKey {
    (id, field, position) = key
    if @reports.row(key) is not none and position != 0 {
      position > 0 and @reports.row((id, field, position - 1)) is not none
    }
  }
}

pub proof fn starts_numbered() { claim State {}.is_numbered() }

// These are all of that detail's reports and no others, each at the position in its key.
pub spec fn State.holds(self, place_id: Str, field: Field, reports: [Report]) -> Bool {
  if @is_numbered() {
    every key: ReportKey {
      if key.0 == place_id and key.1 == field.name { @reports.row(key) == reports.get(key.2) }
    }
  }
}

proof fn holds_each(db: State, id: Text, field: Field, saved: Detail) {
  require db.is_numbered() and db.holds(id, field, saved.reports)

  claim every i, report in saved.reports { db.reports.row((id, field.name, i)) == report }
  claim db.reports.row((id, field.name, saved.reports.size)) is none
}

pub spec fn State.is_listed(self, place_id: Str) -> Bool {
  @places.row(place_id)?.is_hidden == false
}

pub spec fn State.is_visible_to(self, user: User?, place_id: Str) -> Bool {
  is_for_keeper = user is some(member) and member.role >= Role.keeper.rank()
  @is_listed(place_id) or (is_for_keeper and @places.row(place_id) is not none)
}

// This value, date and mark are the ones that follow from that detail's saved reports.
pub spec fn State.shows(self, place_id: Str, field: Field, shown: Accepted?) -> Bool {
  any saved: Detail {
    @holds(place_id, field, saved.reports) and saved.is_shown_as(shown)
  }
}

pub spec fn State.has_value(self, place_id: Str, field: Field, value: Str) -> Bool {
  every saved: Detail {
    if @holds(place_id, field, saved.reports) { saved.value_by_rule() == value }
  }
}

pub spec fn State.is_faithful(self, listing: Listing) -> Bool {
  every field: Field { @shows(listing.id, field, listing.details.get(field)) }
}

pub spec fn State.asks(self, member_id: Str, place_id: Str, field: Field, is_asked: Bool) -> Bool {
  any saved: Detail {
    @holds(place_id, field, saved.reports) and saved.should_ask(member_id) == is_asked
  }
}

pub spec fn State.has_said(self, member_id: Str, place_id: Str, field: Field, value: Str) -> Bool {
  any saved: Detail {
    @holds(place_id, field, saved.reports)
      and any report in saved.reports { report.author_id == member_id and report.value == value }
  }
}

// It's listed with this name and address, and no other place is. A blank matches a blank.
pub spec fn State.is_only_match(self, place_id: Str, title: Text?, address: Text?) -> Bool {
  @is_listed(place_id) and every id: Text {
    if @is_listed(id) { @compares(id, title, address, is_match: id == place_id) }
  }
}

pub spec fn State.compares(self, id: Str, title: Text?, address: Text?, is_match: Bool) -> Bool {
  has_title = @compares_one(id, :title, title, is_match)
  has_address = @compares_one(id, :address, address, is_match)
  if is_match { has_title and has_address } else { has_title or has_address }
}

pub spec fn State.compares_one(self, id: Str, field: Field, given: Text?, is_same: Bool) -> Bool {
  any saved: Detail {
    @holds(id, field, saved.reports)
      and (match_key(saved.value_by_rule() else "") == match_key(given else "")) == is_same
  }
}

// ## Questions

// Her own correction and another person's are both waiting at a listed place, and are close or
// paired, and she hasn't said that they differ.
spec fn State.calls_for(self, saved: Detail, member_id: Str, question: Question) -> Bool {
  Question { place_id, field, own, other } = question
  own_report = saved.reports.get(own.position) else return false
  other_report = saved.reports.get(other.position) else return false
  @is_listed(place_id)
    and own_report.author_id == member_id
    and other_report.author_id != member_id
    and own_report.value == own.value
    and other_report.value == other.value
    and saved.doubts(own.position)
    and saved.doubts(other.position)
    and (count_as_close(field, own.value, other.value, saved.value_by_rule())
      or @are_paired(place_id, field, own.position, other.position))
    and not @has_denied(question)
}

pub spec fn State.are_paired(self, place_id: Str, field: Field, one: Int, other: Int) -> Bool {
  (first, second) = if one < other { (one, other) } else { (other, one) }
  @pairings.row((place_id, field.name, first, second)) is not none
}

pub spec fn State.has_denied(self, question: Question) -> Bool {
  Question { place_id, field, own, other } = question
  @denials.row((place_id, field.name, own.position, other.position)) is not none
}

pub spec fn count_as_close(field: Field, one: Str, other: Str, listed: Text?) -> Bool {
  is_near(field, one, other)
    and not (listed is some(value) and is_near(field, one, value) and is_near(field, other, value))
}

spec fn is_near(field: Field, one: Str, other: Str) -> Bool {
  Wording(field, one).is_near(Wording(field, other))
}

// These are all of her questions about that detail and no others, oldest first.
spec fn State.are_questions_in(
  self,
  saved: Detail,
  member_id: Str,
  place_id: Str,
  field: Field,
  asked: [Question],
) -> Bool {
  (every it: Question {
    asked.has(it)
      == (it.place_id == place_id and it.field == field and @calls_for(saved, member_id, it))
  })
    and every j in 0..asked.size {
      every i in 0..j { asked[i].other.position < asked[j].other.position }
    }
}

pub spec fn State.has_questions(
  self,
  member_id: Str,
  place_id: Str,
  field: Field,
  asked: [Question],
) -> Bool {
  any saved: Detail {
    @holds(place_id, field, saved.reports)
      and @are_questions_in(saved, member_id, place_id, field, asked)
  }
}

pub spec fn State.is_put_to(self, member_id: Str, question: Question) -> Bool {
  any saved: Detail {
    @holds(question.place_id, question.field, saved.reports)
      and @calls_for(saved, member_id, question)
  }
}

// ## Changing

spec fn State.report_count(self, place_id: Str, field_name: Str) -> Int {
  @reports.count_in(:under((place_id, field_name)))
}

spec fn State.has_only_appended(self, before: State) -> Bool {
  every key: ReportKey {
    (id, field, position) = key
    (had, has) = (before.report_count(id, field), @report_count(id, field))
    had <= has and (@reports.row(key) == before.reports.row(key) or had <= position < has)
  }
}

// Her report is the one new row, and comes after that detail's others.
pub spec fn State.has_added(
  self,
  before: State,
  tx: saved_state.Tx,
  place_id: Str,
  field: Field,
  value: Str,
  is_taken_up: Bool,
) -> Bool {
  position = before.report_count(place_id, field.name)
  if position > Int.max_value() { return false }
  key = (Text(place_id), Text(field.name), position)
  @reports.differs_only_at(before.reports, key)
    and before.reports.row(key) is none
    and any earlier: Detail {
      withdraws_last = earlier.is_last_sealed(tx.user_id)
      before.holds(place_id, field, earlier.reports)
        and @reports.row(key)
          == Report { author_id: tx.user_id, value, at: tx.now, withdraws_last, is_taken_up }
    }
}

// That detail's one new row is her ordinary report of this value, after its others. If there's no
// value, it's untouched.
pub spec fn State.has_reported(
  self,
  before: State,
  tx: saved_state.Tx,
  place_id: Str,
  field: Field,
  found: Text?,
) -> Bool {
  position = before.report_count(place_id, field.name)
  (found is none or position <= Int.max_value()) and every key: ReportKey {
    if key.0 == place_id and key.1 == field.name {
      if found is some(value) and key.2 == position {
        before.reports.row(key) is none
          and @reports.row(key) is some(it)
          and it == Report {
            author_id: tx.user_id,
            value,
            at: tx.now,
            withdraws_last: it.withdraws_last,
          }
      } else {
        @reports.row(key) == before.reports.row(key)
      }
    }
  }
}

spec fn State.is_next_report(
  self,
  tx: saved_state.Tx,
  place_id: Str,
  field: Field,
  value: Str,
  report: Report,
) -> Bool {
  any earlier: Detail {
    withdraws_last = earlier.is_last_sealed(tx.user_id)
    @holds(place_id, field, earlier.reports)
      and report == Report { author_id: tx.user_id, value, at: tx.now, withdraws_last }
  }
}

spec fn State.has_appended(self, before: State, id: Str, field: Field, report: Report) -> Bool {
  position = before.report_count(id, field.name)
  position <= Int.max_value()
    and before.reports.row((id, field.name, position)) is none
    and @reports.row((id, field.name, position)) == report
}

// The old rows are as they were, and any new one is one of these, after its detail's others.
spec fn State.has_only_new_rows_from(
  self,
  before: State,
  place_id: Str,
  added: Map<Field, Report>,
) -> Bool {
  every key: ReportKey {
    @reports.row(key) == before.reports.row(key)
      or (before.reports.row(key) is none
        and key.0 == place_id
        and key.2 == before.report_count(place_id, key.1)
        and any field, report in added { key.1 == field.name and @reports.row(key) == report })
  }
}

// A report says whether its author's last was sealed, going by the reports before it.
spec fn State.has_right_withdrawal(self, key: ReportKey) -> Bool {
  report = @reports.row(key) else return true
  if report.is_opening { return not report.withdraws_last }
  key.2 >= 0 and every earlier: Detail {
    if @has_before(key, earlier.reports) {
      report.withdraws_last == earlier.is_last_sealed(report.author_id)
    }
  }
}

spec fn State.has_before(self, key: ReportKey, earlier: [Report]) -> Bool {
  earlier.size == key.2 and every i, report in earlier { @reports.row((key.0, key.1, i)) == report }
}

spec fn State.has_right_withdrawals(self, before: State) -> Bool {
  every key: ReportKey {
    before.reports.row(key) is not none or @has_right_withdrawal(key)
  }
}

// The reports before a new one are just those that its detail had.
proof fn follows_its_detail(before: State, after: State, id: Text, field: Field, saved: Detail) {
  spec key = (id, Text(field.name), before.report_count(id, field.name))

  require before.is_numbered() and before.holds(id, field, saved.reports)
  require key.2 <= Int.max_value() and before.reports.row(key) is none
  require every it: ReportKey {
    if it.0 == id and it.1 == field.name and it != key {
      after.reports.row(it) == before.reports.row(it)
    }
  }

  require after.reports.row(key) is some(report)
    and not report.is_opening
    and report.withdraws_last == saved.is_last_sealed(report.author_id)

  claim after.has_right_withdrawal(key)

  holds_each(before, id, field, saved)
  author_id = after.reports.row(key)?.author_id else ""
  prove every earlier: Detail {
    if after.has_before(key, earlier.reports) {
      earlier.is_last_sealed(author_id) == saved.is_last_sealed(author_id)
    }
  } by {
    is_sealed_one_way(earlier, saved, author_id)
  }
}

// That holds for each of several reports, since they're on different details.
proof fn each_follows_its_detail(
  before: State,
  after: State,
  tx: saved_state.Tx,
  id: Text,
  added: Map<Field, Report>,
) {
  require before.is_numbered() and after.has_only_new_rows_from(before, id, added)
  require every field, report in added {
    before.is_next_report(tx, id, field, report.value, report)
      and after.has_appended(before, id, field, report)
  }

  claim after.has_right_withdrawals(before)

  prove every field, report in added {
    after.has_right_withdrawal((id, field.name, before.report_count(id, field.name)))
  } by {
    prove every saved: Detail {
      if before.holds(id, field, saved.reports)
          and report.withdraws_last == saved.is_last_sealed(tx.user_id) {
        after.has_right_withdrawal((id, field.name, before.report_count(id, field.name)))
      }
    } by {
      follows_its_detail(before, after, id, field, saved)
    }
  }
}

// A report of the wording that she's asked about matches another person's waiting correction.
pub proof fn taking_up_changes_it(
  before: State,
  after: State,
  tx: saved_state.Tx,
  asked: Question,
) {
  require before.is_numbered() and after.is_numbered() and before.is_put_to(tx.user_id, asked)
  require after.has_added(before, tx, asked.place_id, asked.field, asked.other.value, true)

  claim after.has_value(asked.place_id, asked.field, asked.other.value)

  (id, field, value) = (asked.place_id, asked.field, asked.other.value)
  prove every one: Detail {
    if before.holds(id, field, one.reports) and before.calls_for(one, tx.user_id, asked) {
      after.has_value(id, field, value)
    }
  } by {
    holds_each(before, id, field, one)
    prove before.report_count(id, field.name) == one.reports.size
    withdraws_last = one.is_last_sealed(tx.user_id)
    report = Report { author_id: tx.user_id, value, at: tx.now, withdraws_last, is_taken_up: true }
    prove every earlier: Detail {
      if before.holds(id, field, earlier.reports) {
        earlier.is_last_sealed(tx.user_id) == withdraws_last
      }
    } by {
      holds_each(before, id, field, earlier)
      is_sealed_one_way(earlier, one, tx.user_id)
    }

    prove after.reports.row((id, field.name, one.reports.size)) == report
    prove every two: Detail {
      if after.holds(id, field, two.reports) { two.value_by_rule() == value }
    } by {
      holds_each(after, id, field, two)
      prove after.reports.row((id, field.name, one.reports.size + 1)) is none
      prove two.reports.size == one.reports.size + 1
      prove every i, earlier in one.reports { two.reports[i] == earlier }
      prove two.reports[one.reports.size] == report
      prove two.reports == one.reports + [report]
      only_a_match_changes_it(one, two, report)
    }
  }
}

// No place was added or hidden, and no other detail's reports were touched.
pub spec fn State.differs_only_in(self, before: State, place_id: Str, field: Field) -> Bool {
  identical(@places, before.places) and every key: ReportKey {
    (key.0 == place_id and key.1 == field.name) or @reports.row(key) == before.reports.row(key)
  }
}

// No place was added or hidden, and no other place's reports were touched.
pub spec fn State.differs_only_for(self, before: State, place_id: Str) -> Bool {
  identical(@places, before.places) and every key: ReportKey {
    key.0 == place_id or @reports.row(key) == before.reports.row(key)
  }
}

// Every value, mark and date follows from these two tables, so none of those has changed.
pub spec fn State.has_same_directory(self, before: State) -> Bool {
  identical(@places, before.places) and identical(@reports, before.reports)
}

// So every other detail shows just the value, the date and the mark that it did before.
pub proof fn others_show_the_same(
  before: State,
  after: State,
  changed: (Text, Field),
  other: (Text, Field),
  was: Accepted?,
  now: Accepted?,
) {
  require before.is_numbered() and after.is_numbered()
  require after.differs_only_in(before, changed.0, changed.1) and other != changed
  require before.shows(other.0, other.1, was) and after.shows(other.0, other.1, now)

  claim was == now

  (id, field) = other
  prove every one: Detail {
    if before.holds(id, field, one.reports) and one.is_shown_as(was) { was == now }
  } by {
    prove every two: Detail {
      if after.holds(id, field, two.reports) and two.is_shown_as(now) { was == now }
    } by {
      holds_each(before, id, field, one)
      holds_each(after, id, field, two)
      is_shown_one_way(one, two, was, now)
    }
  }
}

// Striking or restoring a row does that to the report at the same position in its detail.
pub proof fn toggles_its_detail(
  before: State,
  after: State,
  id: Text,
  field: Field,
  position: Size,
) {
  require before.is_numbered()
  require after.reports.differs_only_at(before.reports, (id, field.name, position))
  require before.reports.row((id, field.name, position)) is some(was)
    and after.reports.row((id, field.name, position)) is some(now)
    and now == Report { ..was, strike: now.strike }
    and (now.strike is none) != (was.strike is none)

  claim after.is_numbered()
  claim every one: Detail {
    every two: Detail {
      if before.holds(id, field, one.reports) and after.holds(id, field, two.reports) {
        two.is_toggled(one, position)
      }
    }
  } by {
    holds_each(before, id, field, one)
    holds_each(after, id, field, two)
  }
}
