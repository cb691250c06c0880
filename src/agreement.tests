// Reads votes such as "ann=A bo:B cy:B!", where = marks the opening value and ! a struck vote, and
// returns the values that were accepted in turn.
fn accepted(script: Str) -> Text {
  var votes = List<Vote>()
  for word in script.words() {
    is_opening = word.has('=')
    (author, some(value)) = word.cut(if is_opening { '=' } else { ':' }) else panic("no value")
    votes.push(Vote { author, value: value[..1], is_opening, is_struck: value.has('!') })
  }

  acceptances(votes).map(it => votes[it.second].value).join(" ")
}

test "a blank takes two people to fill, and an opening value takes one" {
  expect accepted("") == ""
  expect accepted("ann:A") == ""
  expect accepted("ann:A bo:A") == "A"
  expect accepted("ann=A") == "A"
}

test "a value is replaced only by two different people who give the same new one" {
  expect accepted("ann=A bo:B") == "A"
  expect accepted("ann=A bo:B bo:B") == "A"
  expect accepted("ann=A bo:B cy:C") == "A"
  expect accepted("ann=A bo:A cy:A") == "A"
  expect accepted("ann=A bo:B cy:C di:A ann:B") == "A B"
}

test "only a person's latest vote counts" {
  expect accepted("ann=A bo:B bo:C cy:B") == "A"
  expect accepted("ann=A bo:B bo:A cy:B") == "A"
  expect accepted("ann=A bo:B bo:C cy:B bo:B") == "A B"
}

test "changing one's mind doesn't undo a change" {
  expect accepted("ann=A bo:B cy:B bo:A") == "A B"
}

test "a vote from before the current value was accepted doesn't help to replace it" {
  expect accepted("ann=A bo:B cy:B di:A") == "A B"
  expect accepted("ann=A bo:B di:C cy:B ed:C") == "A B"
  expect accepted("ann=A bo:B cy:B di:A ann:A") == "A B A"
}

test "a struck vote counts for nothing, and doesn't bring back its author's earlier one" {
  expect accepted("ann=A bo:B! cy:B") == "A"
  expect accepted("ann=A bo:B cy:B!") == "A"
  expect accepted("ann=A bo:B! cy:B di:B") == "A B"
  expect accepted("ann=A! bo:B") == ""
  expect accepted("ann=A bo:B bo:C! cy:B") == "A"
}

type Neighbor = ann | bo | cy | di
type Answer = a | b | c

// The model goes another way. It keeps each person's latest word on a board, which is wiped
// whenever a value is accepted.
test "the rule matches a plain model" (cast: List<(Neighbor, Answer, u8)>, opens: Bool) {
  var votes = List<Vote>(), board = Map<Neighbor, Answer>(), current: Answer? = none
  for i, (neighbor, answer, luck) in cast {
    (is_opening, is_struck) = (opens and i == 0, luck % 6 == 5)
    votes.push(Vote { author: neighbor.name, value: answer.name, is_opening, is_struck })
    _ = board.swap_remove(neighbor)
    if not is_struck {
      board[neighbor] = answer
      if is_opening or (current != answer and board.count((_, said) => said == answer) == 2) {
        current = answer
        board = Map()
      }
    }

    expect acceptances(votes).last().map(it => cast[it.second].1) == current
  }
}
