// How one detail came to be as it is.
import calls
import error
import server/backend { Request, User }
import server/http
import server/members { Members }
import server/saved_state { Database }
import ../share/field { Field }
import ./account { name_of }
import ./detail { Detail, Effect, Fate, Report }
import ./state { database, State, VisiblePlace }

// `said` is none for a report that's sealed from the caller. `email` is only for keepers.
pub data Entry { key position: Int, at: Moment, fate: Fate, effect: Effect, said: Said? }
pub data Said { author: Text, email: Text?, value: Text, is_taken_up: Bool, strike: StrikeNote? }
pub data StrikeNote { keeper: Text, reason: Text }

// Gives the newest first. It doesn't take `db`, since it couldn't then read the accounts.
export query list(user: User, request: Request, place_id: Text, field: Field) -> List<Entry> {
  claim any Database<State>.state(_) returned db {
    (fails calls.CallError(_)) == not db.is_visible_to(user, place_id)
  }

  // Nothing else makes it fail but the server's being too busy, which any query can meet.
  claim if fails error.Error(_) { http.Request.compute<List<Entry>> failed _ }
  claim if succeeds {
    any Database<State>.state(_) returned db {
      any Database<State>.members(_) returned accounts {
        is_history_for(user, db, accounts, place_id, field, result)
      }
    }
  }

  // A proof can't tell which State `database.read` passes. `compute` lets other requests run too.
  (snapshot, members) = (database.state(), database.members())
  place = snapshot.place_to_read(user, place_id)
  found = request.compute(() => entries(user, snapshot, members, place, field))
  prove any entries(_, _, _, _, _) returned it { it == found }
  prove is_history_for(user, snapshot, members, place_id, field, found)
  found
}

fn entries(
  user: User,
  db: State,
  accounts: Members,
  place: VisiblePlace,
  field: Field,
) -> List<Entry> {
  claim succeeds and is_history_for(user, db, accounts, place.id, field, result)

  // Each time and standing is that of a report which she may read.
  claim any saved: Detail {
    db.holds(place.id, field, saved.reports) and every entry in result {
      any position, report in saved.reports {
        state.may_read(user, saved, position)
          and entry.at == report.at
          and entry.fate == saved.fate(position)
      }
    }
  }

  reports = db.reports_to_read(user, place, field)
  reports.reversed().map(it => Entry {
    position: it.position,
    at: it.at,
    fate: it.fate,
    effect: it.effect,
    said: it.contents.map(report => said_in(user, db, accounts, report)),
  })
}

fn said_in(user: User, db: State, accounts: Members, report: Report) -> Said {
  Said {
    author: name_of(db, report.author_id),
    email: state.email_to_read(user, accounts, report.author_id),
    value: report.value,
    is_taken_up: report.is_taken_up,
    strike: report.strike.map(it => StrikeNote {
      keeper: name_of(db, it.keeper_id),
      reason: it.reason,
    }),
  }
}

// These are all of that detail's saved reports, newest first, each as this reader may have it.
spec fn is_history_for(
  user: User,
  db: State,
  accounts: Members,
  place_id: Str,
  field: Field,
  sent: [Entry],
) -> Bool {
  any saved: Detail {
    db.holds(place_id, field, saved.reports)
      and sent.size == saved.reports.size
      and every i, entry in sent {
        entry.position == sent.size - 1 - i and is_fit_for(user, accounts, saved, entry)
      }
  }
}

spec fn is_fit_for(user: User, accounts: Members, saved: Detail, entry: Entry) -> Bool {
  report = saved.reports.get(entry.position) else return false
  said = entry.said else return not state.may_read(user, saved, entry.position)
  state.may_read(user, saved, entry.position)
    and state.is_email_fit_for(user, accounts, report.author_id, said.email)
    and said.value == report.value
    and said.is_taken_up == report.is_taken_up
    and said.strike?.reason == report.strike?.reason
}
