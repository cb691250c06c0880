// The directory as anyone may read it, and adding a place to it.
import calls
import server/backend { Tx, User }
import ../share/field { Field, in_business }
import ../share/listing { Listing, already_listed }
import ./state { State, VisiblePlace }
import ./values { match_key, tidy }

export query list(db: State) -> List<Listing> by anyone {
  claim succeeds
    and every listing in result { db.is_listed(listing.id) and db.is_faithful(listing) }
  claim succeeds and every id: Text {
    if db.is_listed(id) {
      any listing in result { listing.id == id }
    }
  }

  db.listed_places().map(place => db.listing(place))
}

export query one(user: User?, db: State, id: Text) -> Listing by anyone {
  claim succeeds == db.is_visible_to(user, id)
  claim if succeeds { result.id == id and db.is_faithful(result) }

  db.listing(db.place_to_read(user, id))
}

// Each field has the name of a `Field`, so that a refusal is shown beside the right input.
pub data NewPlace {
  title: Text,
  kind: Text,
  address: Text? = none,
  phone: Text? = none,
  hours: Text? = none,
  website: Text? = none,
  entrance: Text? = none,
}

fn NewPlace.typed(self, field: Field) -> Text? {
  match field {
    :title => @title
    :kind => @kind
    :address => @address
    :phone => @phone
    :hours => @hours
    :website => @website
    :entrance => @entrance
    :status => none
  }
}

// Each detail that she filled in, as it will be saved.
fn NewPlace.filled_in(self) -> Map<Field, Text> {
  var found = Map<Field, Text>()
  for field in Field.all {
    if @typed(field) is some(typed) { found[field] = tidy(field, typed, input: field.name) }
  }

  found
}

// Returns the new place's id.
export mutation add(_user: User, edit db: State, edit tx: Tx, place: NewPlace) -> Text {
  var opening = place.filled_in()
  if not listed_matches(db, opening).is_empty() {
    fail calls.invalid("A place with that name and address is already listed.", field: "title")
      .with_code(already_listed)
  }

  opening[:status] = in_business
  db.add_place(edit tx, opening)
}

// The listed place that has the form's name and address, if there's exactly one.
export query only_match(_user: User, db: State, place: NewPlace) -> Listing? {
  [only] = listed_matches(db, place.filled_in()) else return none
  db.listing(only)
}

fn listed_matches(db: State, found: Map<Field, Text>) -> List<VisiblePlace> {
  db.listed_places().filter(place => [Field.title, Field.address].all(field => {
    match_key(db.accepted(place, field)?.value else "") == match_key(found.get(field) else "")
  }))
}
