// The directory as anyone may read it, and adding a place to it.
import calls
import server/backend { Tx, User }
import ../share/field { Field, in_business }
import ../share/listing { Listing, already_listed }
import ./reports { Outcome }
import ./state { State, VisiblePlace }
import ./values { match_key, tidy }

export query list(db: State) -> List<Listing> by anyone {
  claim succeeds
    and every listing in result { db.is_listed(listing.id) and db.is_faithful(listing) }
  claim succeeds and every id: Text {
    if db.is_listed(id) {
      any listing in result { listing.id == id }
    }
  }

  db.listed_places().map(place => db.listing(place))
}

export query one(user: User?, db: State, id: Text) -> Listing by anyone {
  claim succeeds == db.is_visible_to(user, id)
  claim if succeeds { result.id == id and db.is_faithful(result) }

  db.listing(db.place_to_read(user, id))
}

// Each field has the name of a `Field`, so that a refusal is shown beside the right input.
pub data NewPlace {
  title: Text,
  kind: Text,
  address: Text? = none,
  phone: Text? = none,
  hours: Text? = none,
  website: Text? = none,
  entrance: Text? = none,
}

fn NewPlace.typed(self, field: Field) -> Text? {
  match field {
    :title => @title
    :kind => @kind
    :address => @address
    :phone => @phone
    :hours => @hours
    :website => @website
    :entrance => @entrance
    :status => none
  }
}

// Each detail that she filled in, as it will be saved.
fn NewPlace.filled_in(self) -> Map<Field, Text> {
  claim if succeeds {
    every field: Field { result.get(field) == @as_saved(field) }
  }

  var found = Map<Field, Text>()
  for field in Field.all {
    if @typed(field) is some(typed) { found[field] = tidy(field, typed, input: field.name) }
  }

  found
}

spec fn NewPlace.as_saved(self, field: Field) -> Text? fails calls.CallError {
  tidy(field, try @typed(field), input: field.name)
}

// Returns the new place's id.
export mutation add(_user: User, edit db: State, edit tx: Tx, place: NewPlace) -> Text {
  var opening = place.filled_in()
  if not listed_matches(db, opening).is_empty() {
    fail calls.invalid("A place with that name and address is already listed.", field: "title")
      .with_code(already_listed)
  }

  opening[:status] = in_business
  db.add_place(edit tx, opening)
}

// The listed place that has the form's name and address, if there's exactly one.
export query only_match(_user: User, db: State, place: NewPlace) -> Listing? {
  [only] = listed_matches(db, place.filled_in()) else return none
  db.listing(only)
}

// "Add my details to it". Each is an ordinary report, even where the place has no value yet.
export mutation add_details(
  user: User,
  edit db: State,
  edit tx: Tx,
  shown_id: Text,
  place: NewPlace,
) -> Map<Field, Outcome> {
  claim db.differs_only_for(old db, shown_id)
  claim if succeeds {
    every field: Field {
      db.has_reported(old db, tx, shown_id, field, place.as_saved(field))
    }
  } else {
    identical(db, old db)
  }

  claim db.has_reported(old db, tx, shown_id, :status, none)
  claim if succeeds {
    (old db).is_only_match(shown_id, place.as_saved(:title), place.as_saved(:address))
  }

  found = place.filled_in()
  listed = check_still_only_match(db, shown_id, found)
  before = db.listing(listed)
  db.add_reports(tx, listed.id, found)
  Map.of(found.keys(), it => (it, reports.outcome(user, db, listed, it, before.value(it))))
}

// The refusal is the same whatever is wrong, so it doesn't tell a member that a place is hidden.
fn check_still_only_match(db: State, shown_id: Str, found: Map<Field, Text>) -> VisiblePlace {
  claim if succeeds {
    result.id == shown_id and db.is_only_match(shown_id, found.get(:title), found.get(:address))
  }

  if listed_matches(db, found) is [only] and only.id == shown_id { return only }
  fail calls.invalid(
    "The place that you were shown is no longer the one listed with that name and address. Nothing was saved."
  )
}

fn listed_matches(db: State, found: Map<Field, Text>) -> List<VisiblePlace> {
  db.listed_places().filter(place => is_match(db, place, found.get(:title), found.get(:address)))
}

fn is_match(db: State, place: VisiblePlace, title: Text?, address: Text?) -> Bool {
  claim db.compares(place.id, title, address, result)

  is_same(db, place, :title, title) and is_same(db, place, :address, address)
}

fn is_same(db: State, place: VisiblePlace, field: Field, given: Text?) -> Bool {
  claim db.compares_one(place.id, field, given, result)

  match_key(db.accepted(place, field)?.value else "") == match_key(given else "")
}
