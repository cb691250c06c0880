// The details that every place has. A field's name and a choice's label are saved in reports, so
// changing one needs a migration.

// `absent` is the value for a place that has no such thing.
pub table Field | label: Str | noun: Str      | absent: Str? {
  title         | "Name"     | "name"         | none
  kind          | "Kind"     | "kind"         | none
  address       | "Address"  | "address"      | "No storefront"
  phone         | "Phone"    | "phone number" | "No phone"
  hours         | "Hours"    | "hours"        | "No set hours"
  website       | "Website"  | "website"      | "No website"
  entrance      | "Entrance" | "entrance"     | none
  status        | "Status"   | "status"       | none
}

pub table Kind | label: Str {
  food         | "Food and drink"
  groceries    | "Groceries"
  health       | "Health"
  beauty       | "Hair and beauty"
  repairs      | "Repairs and trades"
  shops        | "Shops"
  community    | "Community"
  other        | "Other services"
}

pub fn Kind.with_label(label: Str) -> Kind? { Kind.all.first_where(kind => kind.label == label) }

pub const step_free = "Step-free"
pub const in_business = "In business"
pub const closed_for_good = "Closed for good"

// The values to pick from. It's empty for a field that's typed.
pub fn Field.choices(self) -> List<Text> {
  match self {
    :kind => Kind.all.map(kind => Text(kind.label))
    :entrance => [step_free, "Ramp on request", "Steps only"]
    :status => [in_business, "Closed for now", closed_for_good]
    else => []
  }
}
