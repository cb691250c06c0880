// A place as visitors see it.
import ./field { Field }

pub type Mark = twice_checked | unconfirmed | in_doubt

// All that a visitor may know of a detail that has a value.
pub data Accepted { value: Text, backed_at: Moment, mark: Mark }

// `details` leaves out the fields that have no value yet.
pub data Listing { key id: Text, is_hidden: Bool, details: Map<Field, Accepted> }

pub fn Listing.value(self, field: Field) -> Text? { @details.get(field)?.value }

// A place only lacks a name if a keeper has struck it.
pub const unnamed = "Unnamed place"

pub fn Listing.title(self) -> Text { @value(:title) else unnamed }

// The code with which a new place is refused, if a listed one has its name and address.
pub const already_listed = "already_listed"
