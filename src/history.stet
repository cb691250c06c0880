// How one detail came to be as it is.
import calls
import error
import server/backend { Request, User }
import server/http
import server/members { Members }
import server/saved_state { Database }
import ../share/field { Field }
import ./account { name_of }
import ./detail { Detail, Effect, Fate }
import ./state { database, ReadReport, State, VisiblePlace }

// The entries are newest first. Of the reports that are sealed from the caller, she gets only a
// count.
pub data History { entries: List<Entry>, sealed_count: Int }

// `position` counts only the reports that she's sent, which for a keeper is all of them. `email` is
// only for keepers.
pub data Entry {
  key position: Int,
  at: Moment,
  fate: Fate,
  effect: Effect,
  author: Text,
  email: Text?,
  value: Text,
  is_taken_up: Bool,
  strike: StrikeNote?,
}

pub data StrikeNote { keeper: Text, reason: Text }

// This doesn't take `db`, since it couldn't then read the accounts.
export query list(user: User, request: Request, place_id: Text, field: Field) -> History {
  claim any Database<State>.state(_) returned db {
    (fails calls.CallError(_)) == not db.is_visible_to(user, place_id)
  }

  // Nothing else makes it fail but the server's being too busy, which any query can meet.
  claim if fails error.Error(_) { http.Request.compute<History> failed _ }
  claim if succeeds {
    any Database<State>.state(_) returned db {
      any Database<State>.members(_) returned accounts {
        is_history_for(user, db, accounts, place_id, field, result)
      }
    }
  }

  // A proof can't tell which State `database.read` passes. `compute` lets other requests run too.
  (snapshot, members) = (database.state(), database.members())
  place = snapshot.place_to_read(user, place_id)
  found = request.compute(() => history_for(user, snapshot, members, place, field))
  prove any history_for(_, _, _, _, _) returned it { it == found }
  prove is_history_for(user, snapshot, members, place_id, field, found)
  found
}

fn history_for(
  user: User,
  db: State,
  accounts: Members,
  place: VisiblePlace,
  field: Field,
) -> History {
  claim succeeds and is_history_for(user, db, accounts, place.id, field, result)

  // Each time and standing is that of a report which she may read.
  claim any saved: Detail {
    db.holds(place.id, field, saved.reports) and every entry in result.entries {
      any position, report in saved.reports {
        state.may_read(user, saved, position)
          and entry.at == report.at
          and entry.fate == saved.fate(position)
      }
    }
  }

  (readable, sealed_count) = db.reports_to_read(user, place, field)
  entries = List.filled_by(readable.size, it => entry_for(user, db, accounts, it, readable[it]))
  History { entries: entries.reversed(), sealed_count }
}

fn entry_for(user: User, db: State, accounts: Members, position: Int, found: ReadReport) -> Entry {
  ReadReport { report, fate, effect } = found
  Entry {
    position,
    at: report.at,
    fate,
    effect,
    author: name_of(db, report.author_id),
    email: state.email_to_read(user, accounts, report.author_id),
    value: report.value,
    is_taken_up: report.is_taken_up,
    strike: report.strike.map(it => StrikeNote {
      keeper: name_of(db, it.keeper_id),
      reason: it.reason,
    }),
  }
}

// It lists just those of that detail's saved reports that she may read, newest first, and counts
// the rest.
spec fn is_history_for(
  user: User,
  db: State,
  accounts: Members,
  place_id: Str,
  field: Field,
  sent: History,
) -> Bool {
  any saved: Detail {
    positions = range_list(0, saved.reports.size).filter(it => state.may_read(user, saved, it))
    db.holds(place_id, field, saved.reports)
      and sent.entries.size == positions.size
      and sent.sealed_count == saved.reports.size - positions.size
      and every i, entry in sent.entries {
        entry.position == positions.size - 1 - i
          and is_fit_for(user, accounts, saved, positions[entry.position], entry)
      }
  }
}

spec fn is_fit_for(
  user: User,
  accounts: Members,
  saved: Detail,
  position: Size,
  entry: Entry,
) -> Bool {
  report = saved.reports.get(position) else return false
  entry.at == report.at
    and entry.fate == saved.fate(position)
    and entry.effect == saved.effect(position)
    and state.is_email_fit_for(user, accounts, report.author_id, entry.email)
    and entry.value == report.value
    and entry.is_taken_up == report.is_taken_up
    and entry.strike?.reason == report.strike?.reason
}
