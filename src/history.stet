// How one detail came to be as it is.
import server/backend { Request, User }
import server/members { Members }
import ../share/field { Field }
import ./account { name_of }
import ./detail { Detail, Effect, Fate, Report }
import ./state { database, State }

// `said` is none for a report that's sealed from the caller. `email` is only for keepers.
pub data Entry { key position: Int, at: Moment, fate: Fate, effect: Effect, said: Said? }
pub data Said { author: Text, email: Text?, value: Text, strike: StrikeNote? }
pub data StrikeNote { keeper: Text, reason: Text }

// Gives the newest first. It doesn't take `db`, since it couldn't then read the accounts.
export query list(user: User, request: Request, place_id: Text, field: Field) -> List<Entry> {
  // It sends just what `entries` gave for this caller and this detail.
  claim if succeeds {
    any entries(reader, _, _, id, wanted) returned found {
      reader.id == user.id
        and reader.role == user.role
        and id == place_id
        and wanted == field
        and found == result
    }
  }

  accounts = database.members()
  database.read(request, db => entries(user, db, accounts, place_id, field))
}

fn entries(user: User, db: State, accounts: Members, place_id: Str, field: Field) -> List<Entry> {
  claim succeeds == db.is_visible_to(user, place_id)
  claim if succeeds {
    any saved: Detail {
      db.holds(place_id, field, saved.reports)
        and result.size == saved.reports.size
        and every i, entry in result {
          entry.position == result.size - 1 - i and is_fit_for(user, accounts, saved, entry)
        }
    }
  }

  reports = db.reports_to_read(user, db.place_to_read(user, place_id), field)
  reports.reversed().map(it => Entry {
    position: it.position,
    at: it.at,
    fate: it.fate,
    effect: it.effect,
    said: it.contents.map(report => said_in(user, db, accounts, report)),
  })
}

fn said_in(user: User, db: State, accounts: Members, report: Report) -> Said {
  Said {
    author: name_of(db, report.author_id),
    email: state.email_to_read(user, accounts, report.author_id),
    value: report.value,
    strike: report.strike.map(it => StrikeNote {
      keeper: name_of(db, it.keeper_id),
      reason: it.reason,
    }),
  }
}

spec fn is_fit_for(user: User, accounts: Members, saved: Detail, entry: Entry) -> Bool {
  report = saved.reports.get(entry.position) else return false
  said = entry.said else return not state.may_read(user, saved, entry.position)
  state.may_read(user, saved, entry.position)
    and state.is_email_fit_for(user, accounts, report.author_id, said.email)
    and said.value == report.value
    and said.strike?.reason == report.strike?.reason
}
