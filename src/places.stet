// The directory as anyone may read it.
import ./state { State }

pub data Listing { key id: Text }

export query list(db: State) -> List<Listing> by anyone {
  db.listed_place_ids().map(id => Listing { id })
}
