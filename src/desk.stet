// The keepers' view of the whole directory.
import fields
import server/backend { Request, Staff, User }
import server/members { Members }
import ../share/field { Field }
import ../share/listing { Listing, unnamed }
import ./account { name_of }
import ./closeness { Wording, are_close }
import ./detail { Fate }
import ./state { database, State, VisiblePlace }

export query hidden_places(staff: Staff, db: State) -> List<Listing> {
  db.hidden_places(staff).map(place => db.listing(place))
}

const recent_count = 1_000

pub data ReportRow {
  place_id: Text,
  field: Field,
  position: Int,
  place: Text,
  value: Text,
  accepted: Text?,
  author: Text,
  email: Text?,
  at: Moment,
  fate: Fate,
}

pub ReportRow is fields.Fields

// The newest reports, and any older one that's still waiting.
export query reports(staff: Staff, request: Request) -> List<ReportRow> {
  accounts = database.members()
  database.read(request, db => {
    rows = db.listed_places().flat_map(place => rows_for(staff, db, accounts, place))
    recent_or_waiting(rows, recent_count)
  })
}

fn recent_or_waiting(take rows: List<ReportRow>, count: Int) -> List<ReportRow> {
  rows.sort_by(row => row.at)
  rows.reverse()
  var kept = List<ReportRow>()
  for row in take rows {
    if kept.size < count or row.fate is :waiting { kept.push(row) }
  }

  kept
}

fn rows_for(staff: Staff, db: State, accounts: Members, place: VisiblePlace) -> List<ReportRow> {
  var rows = List<ReportRow>()
  title = db.accepted(place, :title)?.value else unnamed
  for field in Field.all {
    whole = db.whole_detail(staff, place.id, field)
    for position, report in whole.reports {
      rows.push(ReportRow {
        place_id: place.id,
        field,
        position,
        place: title,
        value: report.value,
        accepted: whole.value(),
        author: name_of(db, report.author_id),
        email: state.email_to_read(User.of_staff(staff), accounts, report.author_id),
        at: report.at,
        fate: whole.fate(position),
      })
    }
  }

  rows
}

// A detail that has two or more corrections waiting, oldest first.
pub data WaitingGroup {
  place_id: Text,
  field: Field,
  place: Text,
  accepted: Text?,
  corrections: List<Waiting>,
}

// Each list has the positions of others in its group.
pub data Waiting {
  key position: Int,
  value: Text,
  author: Text,
  email: Text?,
  at: Moment,
  is_own: Bool,
  close_to: List<Int>,
  paired_with: List<Int>,
  said_no_to: List<Int>,
}

export query waiting_groups(staff: Staff, request: Request) -> List<WaitingGroup> {
  accounts = database.members()
  database.read(request, db => {
    groups = db.listed_places().flat_map(place => {
      Field.all.filter_map(field => group_for(staff, db, accounts, place, field))
    })

    groups.sorted_by(group => group.corrections[0].at)
  })
}

fn group_for(
  staff: Staff,
  db: State,
  accounts: Members,
  place: VisiblePlace,
  field: Field,
) -> WaitingGroup? {
  whole = db.whole_detail(staff, place.id, field)
  positions: List<Int> = whole.positions_of(:waiting).map(it => Int(it))
  if positions.size < 2 { return none }

  (keeper, accepted) = (User.of_staff(staff), whole.value())
  listed = accepted.map(value => Wording(field, value))
  wordings = Map.of(positions, it => (it, Wording(field, whole.reports[it].value)))
  (pairings, denials) =
    (db.pairings_of(staff, place.id, field), db.denials_of(staff, place.id, field))
  corrections = positions.map(position => {
    (report, others) = (whole.reports[position], positions.filter(it => it != position))
    Waiting {
      position,
      value: report.value,
      author: name_of(db, report.author_id),
      email: state.email_to_read(keeper, accounts, report.author_id),
      at: report.at,
      is_own: report.author_id == keeper.id,
      close_to: others.filter(it => are_close(wordings[position], wordings[it], listed)),
      paired_with: others.filter(it => pairings.has((min(it, position), max(it, position)))),
      said_no_to: others.filter(it => denials.has((position, it))),
    }
  })

  title = db.accepted(place, :title)?.value else unnamed
  WaitingGroup { place_id: place.id, field, place: title, accepted, corrections }
}
