// The directory's one rule: a value is replaced when two different people report the same new value
// after the current one was accepted.
//
// No accepted value is ever saved. It's worked out from a detail's reports, oldest first, so
// there's nothing that a mutation could overwrite, and a strike needs no code to undo a change.

// A report, with just what the rule looks at. `value` has had its spacing and capitals removed.
pub data Vote {
  author: Text,
  value: Text,
  is_opening: Bool = false,
  is_struck: Bool = false,
  is_withdrawn: Bool = false,  // Its author took it back unmatched, so `value` isn't needed.
}

// The positions of the two votes that got a value accepted. For an opening value, both are 0.
pub data Acceptance { first: Size, second: Size }

const opening = Acceptance { first: 0, second: 0 }

// Returns each time that a value was accepted, oldest first. The last is the one that stands.
pub fn acceptances(votes: [Vote]) -> List<Acceptance> {
  // A value is only accepted if the place was added with it, or two people agreed on it.
  claim every k in 0..result.size { is_earned(votes, result, k) }

  // As soon as two people agree, their value is accepted.
  claim every k in 0..=result.size { misses_nothing(votes, result, k, votes.size) }
  claim if has_opening(votes) { result.first() == opening }

  // These are just the ones that have stood, in order.
  claim result == in_turn(votes, votes.size)
  claim every k in 0..result.size {
    every j in 0..k { result[j].second < result[k].first }
  }

  var found = List<Acceptance>()
  if votes.first() is some(vote) and vote.is_opening and not vote.is_struck { found.push(opening) }
  for second in 0..votes.size {
    invariant every k in 0..=found.size { misses_nothing(votes, found, k, second) }
    invariant found == in_turn(votes, second)  // The loop keeps step with the spec.

    if seconded_by(votes, found.last(), second) is some(first) {
      found.push(Acceptance { first, second })
    }
  }

  found
}

// Finds an earlier vote that joins with the one at `second` to replace the current value.
fn seconded_by(votes: [Vote], current: Acceptance?, second: Size) -> Size? {
  require second < votes.size
  claim result == first_to_agree(votes, current, second)
  claim if result is some(first) {
    agree(votes, current, first, second)
  } else {
    every first in 0..second { not agree(votes, current, first, second) }
  }

  vote = votes[second]
  if vote.is_struck or vote.is_withdrawn { return none }
  if current is some(accepted) and votes[accepted.second].value == vote.value { return none }

  start = if current is some(accepted) { accepted.second + 1 } else { 0 }
  for first in start..second {
    invariant if first_to_agree(votes, current, second) is some(earliest) { first <= earliest }

    if votes[first].is_withdrawn { continue }

    // If both are one person's, the second has replaced the first, which then doesn't count.
    if votes[first].value == vote.value and counts(votes, first, second + 1) {
      prove agree(votes, current, first, second)
      return first
    }
  }

  none
}

// Whether the vote at `position` counts, going by those before `end`. A later vote replaces it even
// if that one is struck, since its author has taken it back.
pub fn counts(votes: [Vote], position: Size, end: Size) -> Bool {
  require position < end <= votes.size

  vote = votes[position]
  not vote.is_struck and every later in position + 1..end { votes[later].author != vote.author }
}

// ## What's proved

// The rule as SPEC.md gives it.
pub spec fn agree(votes: [Vote], current: Acceptance?, first: Int, second: Int) -> Bool {
  0 <= first < second < votes.size
    and votes[first].author != votes[second].author
    and votes[first].value == votes[second].value
    and not votes[first].is_struck
    and not votes[second].is_struck
    and not votes[first].is_withdrawn
    and not votes[second].is_withdrawn
    and (every between in first + 1..second { votes[between].author != votes[first].author })
    and (if current is some(accepted) {
      accepted.second < first and votes[accepted.second].value != votes[second].value
    })
}

// What has been accepted once the votes before `end` have been read, one at a time.
spec fn in_turn(votes: [Vote], end: Size) -> [Acceptance] {
  claim if result.last() is some(it) {
    (it == opening and has_opening(votes))
      or (it.second < end and agree(votes, none, it.first, it.second))
  } else {
    not has_opening(votes)
  }

  if end == 0 {
    return if has_opening(votes) { [opening] } else { [] }
  }

  second = end - 1
  earlier = in_turn(votes, second)
  first = first_to_agree(votes, earlier.last(), second) else return earlier
  earlier + [Acceptance { first, second }]
}

spec fn first_to_agree(votes: [Vote], current: Acceptance?, second: Size) -> Size? {
  claim if result is some(first) { agree(votes, current, first, second) }
  claim every earlier in 0..(result else second) { not agree(votes, current, earlier, second) }

  range_list(0, second).find_where(first => agree(votes, current, first, second))
}

pub spec fn standing(votes: [Vote], end: Size) -> Acceptance? { in_turn(votes, end).last() }

pub spec fn has_opening(votes: [Vote]) -> Bool {
  votes.size > 0 and votes[0].is_opening and not votes[0].is_struck
}

spec fn previous(found: [Acceptance], k: Int) -> Acceptance? {
  if 0 < k <= found.size { found[k - 1] } else { none }
}

spec fn is_earned(votes: [Vote], found: [Acceptance], k: Int) -> Bool {
  0 <= k < found.size
    and ((k == 0 and found[k] == opening and has_opening(votes))
      or agree(votes, previous(found, k), found[k].first, found[k].second))
}

// Of the votes before `end`, no two agreed any sooner than acceptance `k`, or at all if there's
// none.
spec fn misses_nothing(votes: [Vote], found: [Acceptance], k: Int, end: Int) -> Bool {
  every second in 0..(if 0 <= k < found.size { found[k].second } else { end }) {
    every first in 0..second { not agree(votes, previous(found, k), first, second) }
  }
}

// However often someone repeats herself, and whatever is struck, she can't get a value accepted
// that nobody else has given.
pub proof fn nobody_acts_alone(votes: [Vote], loner: Text, value: Text) {
  require every vote in votes {
    if vote.value == value and not vote.is_struck { vote.author == loner and not vote.is_opening }
  }

  claim every accepted in acceptances(votes) { votes[accepted.second].value != value }
}

// No two people have agreed on another value since the one that stands was accepted. If none
// stands, no two have ever agreed.
pub proof fn is_not_replaced(votes: [Vote], end: Size) {
  claim every second in 0..end {
    every first in 0..second { not agree(votes, standing(votes, end), first, second) }
  }

  if end > 0 { is_not_replaced(votes, end - 1) }
}

// Withdrawing a vote that got nothing accepted makes no difference to what has been.
pub proof fn stands_without(votes: [Vote], others: [Vote], end: Size) {
  require end <= votes.size and end <= others.size and has_opening(votes) == has_opening(others)
  require every i in 0..end {
    others[i] == votes[i]
      or (others[i] == Vote { ..votes[i], value: "", is_withdrawn: true }
        and every it in in_turn(votes, end) { it.first != i and it.second != i })
  }

  claim in_turn(votes, end) == in_turn(others, end)

  if end > 0 { stands_without(votes, others, end - 1) }
}

// Two lists of votes have the same outcome if the same pairs agree in both.
pub proof fn stands_alike(votes: [Vote], others: [Vote], end: Size) {
  require has_opening(votes) == has_opening(others)
  require every second in 0..end {
    every first in 0..second {
      agree(votes, standing(votes, second), first, second)
        == agree(others, standing(votes, second), first, second)
    }
  }

  claim in_turn(votes, end) == in_turn(others, end)

  if end > 0 { stands_alike(votes, others, end - 1) }
}
