// The whole server against a plain model. This covers what lies past the proofs: the outcome that a
// reporter is told, that her list and her count miss nothing, and that each change is saved.
import calls { Seen }
import tasks
import server/scenarios { kill, start }
import ../share/field { Field }
import ./account { joined, signed_in }
import ./keeping { ReportId }
import ./main { play }
import ./places { NewPlace, add_bakery, bakery, report_counts, shown }
import ./questions { question_of }
import ./reports { Outcome, report_phone }
import ./state { Correction, Question }

with scenarios

type Neighbor = ann | bo | cy

// The bakery is added with the first of these statuses, and with no entrance.
table Topic | field: Field {
  status    | :status
  entrance  | :entrance
  address   | :address
}

// Each is near the other two, and none is near the address that the bakery is added with.
const addresses: List<Text> = ["14 Mill Street", "14 Mill St", "14 Mill St."]

type Choice = Int where 0 <= it <= 2

type Step =
  | report(Topic, Neighbor, Choice)
  | toggle(Topic, u8)
  | crash
  | take_up(Topic, Neighbor, Neighbor)  // The first answers about the second's latest word.
  | deny(Topic, Neighbor, Neighbor)
  | pair(Topic, Neighbor, Neighbor, Bool)
  | add_details(Neighbor, address: Choice?, entrance: Choice?)  // The address is Ann's if none.

type Steps = List<Step> where it.size <= 9  // Nobody reaches her daily limit in so few.

data Word {
  neighbor: Neighbor,
  value: Text,
  is_opening: Bool = false,
  is_struck: Bool = false,
  is_withdrawn: Bool = false,
  paired_with: Set<Int> = Set(),
  said_no_to: Set<Int> = Set(),
}

fn latest(words: [Word], neighbor: Neighbor) -> Size? {
  words.find_last_where(it => it.neighbor == neighbor)
}

fn say(edit words: List<Word>, neighbor: Neighbor, value: Str) {
  before = board_after(words)
  if latest(words, neighbor) is some(position) {
    edit last = words[position]
    last.is_withdrawn = not last.is_opening and not before.matched.has(neighbor)
  }

  words.push(Word { neighbor, value })
}

fn outcome_of_saying(edit words: List<Word>, neighbor: Neighbor, value: Str) -> Outcome {
  before = board_after(words).value
  say(edit words, neighbor, value)
  after = board_after(words).value
  if after != before { :changed } else if after == value { :backed } else { :waiting }
}

// The positions of the words that she's asked about.
fn put_to(words: [Word], neighbor: Neighbor) -> List<Size> {
  board = board_after(words)
  if not board.waiting.has(neighbor) { return [] }
  own = words[latest(words, neighbor) else panic("she has one waiting")]
  may_be_close = addresses.has(own.value) and not addresses.has(board.value else "")
  others = board.waiting.keys().filter(it => it != neighbor).filter_map(it => latest(words, it))
  others
    .filter(it => (may_be_close and addresses.has(words[it].value)) or own.paired_with.has(it))
    .filter(it => not own.said_no_to.has(it))
    .sorted()
}

fn question_between(id: Str, topic: Topic, words: [Word], own: Size, other: Size) -> Question {
  Question {
    place_id: id,
    field: topic.field,
    own: Correction { position: own, value: words[own].value },
    other: Correction { position: other, value: words[other].value },
  }
}

// Each person's latest word backs the value, or is waiting, or is forgotten.
data Board {
  value: Text? = none,
  backers: Set<Neighbor> = Set(),
  waiting: Map<Neighbor, Text> = Map(),
  matched: Set<Neighbor> = Set(),  // Those whose latest word has ever backed a value.
}

fn board_after(words: [Word]) -> Board {
  var board = Board {}
  for word in words {
    _ = board.backers.swap_remove(word.neighbor)
    _ = board.waiting.swap_remove(word.neighbor)
    _ = board.matched.swap_remove(word.neighbor)
    if word.is_struck or word.is_withdrawn { continue }
    if word.is_opening { board.value = word.value }
    if board.value == word.value {
      _ = board.backers.add(word.neighbor)
    } else if Neighbor.all.first_where(it => board.waiting.get(it) == word.value) is some(first) {
      backers = Set.of([first, word.neighbor])
      board = Board { value: word.value, backers, matched: board.matched }
    } else {
      board.waiting[word.neighbor] = word.value
    }

    for backer in board.backers { _ = board.matched.add(backer) }
  }

  board
}

fn Board.text(self) -> Text {
  value = @value else return "blank"
  if @waiting.size > 0 { return "{value}, in_doubt" }
  if @backers.size >= 2 { "{value}, twice_checked" } else { "{value}, unconfirmed" }
}

fn compare_with_model(steps: [Step]) {
  (members, keeper) = (Neighbor.all.map(it => joined(it.name)), signed_in("admin"))
  id = add_bakery(members[0])
  var words: List<List<Word>> = [
    [Word { neighbor: :ann, value: "In business", is_opening: true }],
    [],
    [Word { neighbor: :ann, value: "12 Elm Street", is_opening: true }],
  ]
  for step in steps {
    match step {
      :report(topic, neighbor, choice) => {
        value =
          copy (if topic is :address { copy addresses } else { topic.field.choices() })[choice]
        outcome = outcome_of_saying(edit words[Int(topic)], neighbor, value)
        expect members[Int(neighbor)].send(Server.reports.add(id, topic.field, value)) == outcome
      }
      :add_details(neighbor, address_choice, entrance_choice) => {
        address = address_choice.map(it => copy addresses[it]) else "12 Elm Street"
        entrance = entrance_choice.map(it => copy Field.entrance.choices()[it])
        adding =
          Server.places.add_details(id, NewPlace { ..bakery, address, phone: none, entrance })
        if board_after(words[Int(Topic.address)]).value == address {
          var told = Map.of([Field.title, Field.kind], it => (it, Outcome.backed))
          told[:address] = outcome_of_saying(edit words[Int(Topic.address)], neighbor, address)
          if entrance is some(value) {
            told[:entrance] = outcome_of_saying(edit words[Int(Topic.entrance)], neighbor, value)
          }

          expect members[Int(neighbor)].send(adding) == told
        } else {
          expect members[Int(neighbor)].post_call(adding).status() == 400
        }
      }
      :toggle(topic, pick) => {
        if words[Int(topic)].is_empty() { continue }
        position = Int(pick) % words[Int(topic)].size
        report = ReportId { place_id: id, field: topic.field, position }
        seen = Seen.of(keeper.send(Server.keeping.preview(report)))
        edit word = words[Int(topic)][position]
        if word.is_struck {
          keeper.send(Server.keeping.restore(seen))
        } else {
          keeper.send(Server.keeping.strike(seen, "A mistake"))
        }

        word.is_struck = not word.is_struck
      }
      :crash => {
        kill()
        start([])
      }
      :take_up(topic, neighbor, author) | :deny(topic, neighbor, author) => {
        edit said = words[Int(topic)]
        (some(own), some(other)) = (latest(said, neighbor), latest(said, author)) else continue
        question = question_between(id, topic, said, own, other)
        (member, is_asked) = (members[Int(neighbor)], put_to(said, neighbor).has(other))
        if step is :deny(_, _, _) {
          expect (member.post_call(Server.questions.deny(question)).status() == 200) == is_asked
          if is_asked { _ = said[own].said_no_to.add(other) }
        } else {
          expect (member.post_call(Server.questions.take_up(question)).status() == 200) == is_asked
          if is_asked {
            say(edit said, neighbor, question.other.value)
            expect shown(id, topic.field) == "{question.other.value}, twice_checked"
          }
        }
      }
      :pair(topic, first, second, is_paired) => {
        edit said = words[Int(topic)]
        (some(one), some(other)) = (latest(said, first), latest(said, second)) else continue
        waiting = board_after(said).waiting
        is_taken = not is_paired or (first != second and waiting.has(first) and waiting.has(second))
        pairing = Server.keeping.set_paired(id, topic.field, one, other, is_paired)
        expect (keeper.post_call(pairing).status() == 200) == is_taken
        for (from, to) in [(one, other), (other, one)] {
          if not is_paired { _ = said[from].paired_with.swap_remove(to) }
          if is_paired and is_taken { _ = said[from].paired_with.add(to) }
        }
      }
    }

    boards = words.map(it => board_after(it))
    for topic in Topic.all { expect shown(id, topic.field) == boards[Int(topic)].text() }
    for neighbor in Neighbor.all {
      member = members[Int(neighbor)]
      listed = member.send(Server.checks.list()).flat_map(it => it.checks)
      asked = listed.filter(it => it.topic is :second_check).map(it => it.field)
      own = member.send(Server.reports.my_waiting(id))
      at_place = member.send(Server.questions.at_place(id))
      expect member.send(Server.checks.count())
        == asked.size + words.count(it => not put_to(it, neighbor).is_empty())
      for topic in Topic.all {
        board = boards[Int(topic)]
        expect own.get(topic.field) == board.waiting.get(neighbor)
        said = words[Int(topic)]
        questions = put_to(said, neighbor).filter_map(other => {
          question_between(id, topic, said, try latest(said, neighbor), other)
        })

        expect (at_place.get(topic.field) else []) == questions
        expect listed.filter(it => it.field == topic.field).flat_map(it => it.questions)
          == questions
        if topic is not :status and boards[0].value == "Closed for good" {
          expect listed.all(it => it.field is :status or not it.questions.is_empty())
          continue
        }

        expect listed.first_where(it => it.field == topic.field)?.my_waiting == own.get(topic.field)
        if not board.backers.has(neighbor) {
          is_unsure = board.waiting.size > 0 or (board.value is not none and board.backers.size < 2)
          expect asked.has(topic.field) == (is_unsure and not board.waiting.has(neighbor))
        }
      }
    }
  }
}

test "the server agrees with a plain model" (steps: Steps) {
  set_time_limit(5m)
  play(() => compare_with_model(steps))
}

// Drawn steps seldom raise a question, so these start from some.
test "it agrees once there are close and paired corrections" (steps: Steps) {
  set_time_limit(5m)
  first_steps: List<Step> = [
    :report(:address, :bo, 0),
    :report(:address, :cy, 1),
    :report(:entrance, :ann, 0),
    :report(:entrance, :bo, 1),
    :report(:entrance, :cy, 2),
    :pair(:entrance, :ann, :bo, true),
    :pair(:entrance, :cy, :ann, true),
  ]

  play(() => compare_with_model(first_steps + steps))
}

test "it agrees when a strike makes two corrections close again" {
  steps: List<Step> = [
    :report(:address, :bo, 0),
    :report(:address, :cy, 1),
    :take_up(:address, :cy, :bo),
    :report(:address, :ann, 1),
    :report(:address, :bo, 2),
    :take_up(:address, :ann, :bo),
    :toggle(:address, 3),
    :deny(:address, :bo, :ann),
    :take_up(:address, :ann, :bo),
  ]

  play(() => compare_with_model(steps))
}

test "it agrees when forms take corrections back, fill a blank and follow a move" {
  steps: List<Step> = [
    :report(:address, :bo, 0),
    :add_details(:bo, none, 1),
    :report(:address, :cy, 0),
    :add_details(:bo, none, 2),
    :add_details(:ann, 0, 2),
    :report(:address, :ann, 0),
    :add_details(:cy, none, 2),
    :add_details(:cy, 0, 2),
    :crash,
    :toggle(:entrance, 1),
    :add_details(:ann, 0, 1),
  ]

  play(() => compare_with_model(steps))
}

test "it agrees when a strike leaves a form's address waiting beside two that are close" {
  steps: List<Step> = [
    :report(:address, :bo, 0),
    :report(:address, :cy, 1),
    :add_details(:ann, none, none),
    :toggle(:address, 0),
  ]

  play(() => compare_with_model(steps))
}

test "it agrees while a value changes, changes back, and has each report struck in turn" {
  topic = each(Topic.status, :entrance)
  var steps: List<Step> = [
    :report(topic, :bo, 1),
    :report(topic, :cy, 1),
    :report(topic, :ann, 0),
    :report(topic, :bo, 0),
  ]

  for position in 0..4 {
    steps += [:toggle(topic, u8(position)), :toggle(topic, u8(position))]
  }

  play(() => compare_with_model(steps))
}

test "it agrees when someone reports again between a strike and its restore" {
  (struck, neighbor) = each((0, Neighbor.ann), (1, :bo), (1, :cy), (2, :bo))
  steps: List<Step> = [
    :report(:status, :bo, 1),
    :report(:status, :cy, 1),
    :toggle(:status, u8(struck)),
    :report(:status, neighbor, 2),
    :crash,
    :toggle(:status, u8(struck)),
  ]

  play(() => compare_with_model(steps))
}

test "a strike that races with a second report does what its preview said, or nothing" {
  play(() => {
    (ann, keeper) = (joined("ann"), signed_in("admin"))
    id = add_bakery(ann)
    _ = report_phone(keeper, id, "555 0199")
    report = ReportId { place_id: id, field: :phone, position: 1 }
    striking = Server.keeping.strike(Seen.of(keeper.send(Server.keeping.preview(report))), "A typo")
    simulate(only: [], () => {
      statuses = tasks.map_index(2, i => {
        if i == 0 {
          keeper.post_call(striking).status()
        } else {
          ann.post_call(Server.reports.add(id, :phone, "555 0199")).status()
        }
      })

      expect (statuses == [200, 200] and shown(id) == "555 0100, in_doubt")
        or (statuses == [400, 200] and shown(id) == "555 0199, twice_checked")
    })
  })
}

test "an answer that races with an unpairing changes the value to what she saw, or saves nothing" {
  play(() => {
    (ann, bo, keeper) = (joined("ann"), joined("bo"), signed_in("admin"))
    id = add_bakery(ann)
    _ = (report_phone(ann, id, "555 0177"), report_phone(bo, id, "555 0199"))
    keeper.send(Server.keeping.set_paired(id, :phone, 1, 2, true))
    question = question_of(ann, id, :phone)
    simulate(only: [], () => {
      statuses = tasks.map_index(2, i => {
        if i == 0 {
          keeper.post_call(Server.keeping.set_paired(id, :phone, 1, 2, false)).status()
        } else {
          ann.post_call(Server.questions.take_up(question)).status()
        }
      })

      own = ann.send(Server.reports.my_waiting(id)).get(:phone) else "none"
      expect (statuses == [200, 200] and shown(id) == "555 0199, twice_checked" and own == "none")
        or (statuses == [200, 400] and shown(id) == "555 0100, in_doubt" and own == "555 0177")
    })
  })
}

test "a form that races with a hiding or a move saves every detail, or none" {
  play(() => {
    (ann, bo, keeper) = (joined("ann"), joined("bo"), signed_in("admin"))
    (id, is_hiding) = (add_bakery(ann), each(false, true))
    _ = ann.send(Server.reports.add(id, :address, "3 Mill Lane"))
    simulate(only: [], () => {
      statuses = tasks.map_index(2, i => {
        if i == 0 {
          bo.post_call(Server.places.add_details(id, bakery)).status()
        } else if is_hiding {
          keeper.post_call(Server.keeping.set_hidden(id, true)).status()
        } else {
          keeper.post_call(Server.reports.add(id, :address, "3 Mill Lane")).status()
        }
      })

      (counts, moves) = (report_counts(id), if is_hiding { 1 } else { 2 })
      expect (statuses == [200, 200] and counts == [2, 2, 2 + moves, 2, 0, 0, 0, 1])
        or (statuses == [400, 200] and counts == [1, 1, 1 + moves, 1, 0, 0, 0, 1])
    })
  })
}

test "of two forms with one new number that come at once, one waits and the other changes it" {
  play(() => {
    (id, members) = (add_bakery(joined("ann")), [joined("bo"), joined("cy")])
    adding = Server.places.add_details(id, NewPlace { ..bakery, phone: "555 0199" })
    simulate(only: [], () => {
      told = tasks.map_index(2, i => members[i].send(adding).get(:phone))
      expect told.has(:waiting) and told.has(:changed)
    })

    expect shown(id) == "555 0199, twice_checked" and report_counts(id)[..4] == [3, 3, 3, 3]
  })
}
