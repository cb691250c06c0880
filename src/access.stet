// Who may see and do what. Queries and mutations get their rows from these functions, and don't
// test the user themselves.
part of state

pub fn is_keeper(user: User) -> Bool { user.role >= Role.keeper.rank() }

// ## Anyone

pub fn State.listed_place_ids(self) -> List<Text> {
  @places.all().to_list().filter(((_, place)) => not place.is_hidden).map(((id, _)) => id)
}
