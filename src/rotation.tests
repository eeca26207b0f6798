// Each letter is a position: F, A or N. A small one was carried over. Tickets count from 1.
fn tickets_in_order(letters: Str, last: Position? = none) -> List<Int> {
  var waiting = List<Candidate>()
  for i, letter in letters.bytes {
    position: Position = match letter {
      'F' | 'f' => :support
      'A' | 'a' => :oppose
      else => :neutral
    }

    first_hearing = if letter is 'a'..='z' { 1 } else { 2 }
    waiting.push(Candidate { ticket: i + 1, position, first_hearing })
  }

  running_order(waiting, last).map(candidate => candidate.ticket)
}

test "turns go for, against and neutral, skipping a position that has run out" {
  expect tickets_in_order("").is_empty()
  expect tickets_in_order("AAAANFF") == [6, 1, 5, 7, 2, 3, 4]
}

test "the rotation goes on from the last speech" {
  expect tickets_in_order("FAN", last: :support) == [2, 3, 1]
  expect tickets_in_order("FAN", last: :oppose) == [3, 1, 2]
  expect tickets_in_order("FAN", last: :neutral) == [1, 2, 3]
  expect tickets_in_order("FF", last: :support) == [1, 2]
}

test "being carried over puts someone first in their position, but not ahead of the rotation" {
  expect tickets_in_order("AaaFF") == [4, 2, 5, 3, 1]
}

test "the order doesn't depend on how the list was stored" (
  waiting: List<Candidate>,
  last: Position?,
) {
  expect running_order(waiting, last) == running_order(waiting.reversed(), last)
}
