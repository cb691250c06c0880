// What keepers do.
import calls { Seen }
import server/backend { Staff, Tx }
import ../share/field { Field }
import ./detail { Detail, Reason }
import ./state { State }

pub data ReportId { place_id: Text, field: Field, position: Int }

// What striking a report would do to its detail, or restoring it if it's struck. Someone else's
// report can change that, so a keeper's decision passes this back to be compared.
pub data Preview { report: ReportId, is_struck: Bool, value_now: Text?, value_after: Text? }

export query preview(staff: Staff, db: State, report: ReportId) -> Preview {
  claim if succeeds {
    any saved: Detail {
      db.holds(report.place_id, report.field, saved.reports)
        and saved.value_by_rule() == result.value_now
    }
  }

  whole = db.whole_detail(staff, report.place_id, report.field)
  saved = whole.reports.get(report.position) else fail calls.not_found("There's no such report.")
  Preview {
    report,
    is_struck: saved.strike is not none,
    value_now: whole.value(),
    value_after: whole.value_if_toggled(report.position),
  }
}

export mutation strike(
  staff: Staff,
  edit db: State,
  edit tx: Tx,
  seen: Seen<Preview>,
  reason: Reason,
) {
  claim db.differs_only_in(old db, seen.value.report.place_id, seen.value.report.field)
  claim if succeeds and (old db).is_numbered() { seen.value.has_come_true(db) }

  report = seen.value.report
  seen.check_unchanged(preview(staff, db, report))
  if seen.value.is_struck { fail calls.invalid("That report is already struck.") }
  db.strike(staff, tx, report.stored_key(), reason)
  prove if (old db).is_numbered() { seen.value.has_come_true(db) } by {
    state.toggles_its_detail(old db, db, report.place_id, report.field, report.position)
  }
}

export mutation restore(staff: Staff, edit db: State, seen: Seen<Preview>) {
  claim db.differs_only_in(old db, seen.value.report.place_id, seen.value.report.field)
  claim if succeeds and (old db).is_numbered() { seen.value.has_come_true(db) }

  report = seen.value.report
  seen.check_unchanged(preview(staff, db, report))
  if not seen.value.is_struck { fail calls.invalid("That report isn't struck.") }
  db.restore(staff, report.stored_key())
  prove if (old db).is_numbered() { seen.value.has_come_true(db) } by {
    state.toggles_its_detail(old db, db, report.place_id, report.field, report.position)
  }
}

// The value that the keeper was promised is the one that visitors are now sent.
spec fn Preview.has_come_true(self, db: State) -> Bool {
  db.is_numbered() and every saved: Detail {
    if db.holds(@report.place_id, @report.field, saved.reports) {
      saved.value_by_rule() == @value_after
    }
  }
}

fn ReportId.stored_key(self) -> state.ReportKey { (@place_id, @field.name, @position) }

// Has the authors of two corrections asked about each other's, or undoes that. An undo is taken
// even if one isn't waiting now, since a restore could bring their question back.
export mutation set_paired(
  staff: Staff,
  edit db: State,
  edit tx: Tx,
  place_id: Text,
  field: Field,
  one: Int,
  other: Int,
  is_paired: Bool,
) {
  claim db.has_same_directory(old db)
  claim if succeeds { db.are_paired(place_id, field, one, other) == is_paired }

  waiting = db.whole_detail(staff, place_id, field).positions_of(:waiting)
  if is_paired and waiting.count(it => it == one or it == other) != 2 {
    fail calls.invalid("Only two corrections that are both still waiting can be paired.")
  }

  db.set_paired(staff, tx, place_id, field, (one, other), is_paired)
}

// This is for a duplicate or a made-up place. One that has closed is reported as any change is.
export mutation set_hidden(staff: Staff, edit db: State, place_id: Text, is_hidden: Bool) {
  db.set_hidden(staff, place_id, is_hidden)
}
