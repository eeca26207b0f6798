// Decides who speaks when. This knows nothing about the store, the clock or who is asking.
import ../share/positions { Position }

// Someone who is waiting to speak. Tickets count up as people register, and `first_hearing` is the
// number of the hearing that they registered for, so it's lower for those who were carried over.
pub data Candidate { ticket: Int, position: Position, first_hearing: Int }

// Returns the index of whoever speaks next, after a speech for the position `last`.
pub fn next_up(waiting: [Candidate], last: Position?) -> Size? {
  claim (result is none) == waiting.is_empty()
  claim if result is some(chosen) {
    chosen < waiting.size
      and every other in waiting { not goes_before(other, waiting[chosen], last) }
  }

  if waiting.is_empty() { return none }
  var best: Size = 0
  for i, candidate in waiting {
    if goes_before(candidate, waiting[best], last) { best = i }
  }

  best
}

pub fn running_order(waiting: [Candidate], last: Position?) -> List<Candidate> {
  // Everyone gets exactly one turn.
  claim is_permutation(result, waiting)

  // It begins with whoever `next_up` chooses.
  claim every other in waiting { not goes_before(other, result[0], last) }

  // A position only gets two turns running once nobody else is left.
  claim every i in 0..result.size {
    every j in i..result.size {
      if position_before(result, i, last) == result[i].position {
        result[j].position == result[i].position
      }
    }
  }

  // Within a position, those carried over go first, and then those who registered first.
  claim every i in 0..result.size {
    every j in i..result.size {
      if result[i].position == result[j].position { has_waited_as_long(result[i], result[j]) }
    }
  }

  // Two positions can't shut out the third: one that has someone waiting is heard within three
  // turns.
  claim every i in 2..result.size {
    every j in i..result.size {
      result[j].position == result[i].position
        or result[j].position == result[i - 1].position
        or result[j].position == result[i - 2].position
    }
  }

  var left: List<Candidate> = waiting, order = List<Candidate>(), previous = last
  while next_up(left, previous) is some(index) {
    invariant is_permutation(order + left, waiting)
    invariant previous == position_before(order, order.size, last)
    invariant every i in 0..order.size {
      every other in left {
        not goes_before(other, order[i], position_before(order, i, last))
      }
    }

    invariant every i in 0..order.size {
      every j in i..order.size {
        not goes_before(order[j], order[i], position_before(order, i, last))
      }
    }

    chosen = left.swap_remove(index)
    previous = chosen.position
    order.push(chosen)
  }

  order
}

fn goes_before(a: Candidate, b: Candidate, last: Position?) -> Bool {
  (turns_until(a.position, last), a.first_hearing, a.ticket)
    < (turns_until(b.position, last), b.first_hearing, b.ticket)
}

table turns_until(position: Position, last: Position?) -> Int {
  :support | some(:support) => 2
  :support | some(:oppose)  => 1
  :support | _              => 0
  :oppose  | some(:support) => 0
  :oppose  | some(:oppose)  => 2
  :oppose  | _              => 1
  :neutral | some(:support) => 1
  :neutral | some(:oppose)  => 0
  :neutral | _              => 2
}

spec fn position_before(order: [Candidate], turn: Int, last: Position?) -> Position? {
  if 0 < turn <= order.size { order[turn - 1].position } else { last }
}

spec fn has_waited_as_long(a: Candidate, b: Candidate) -> Bool {
  a.first_hearing < b.first_hearing or (a.first_hearing == b.first_hearing and a.ticket <= b.ticket)
}
