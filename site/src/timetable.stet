// Estimates when each speaker will start, and whether the hearing will reach them.

// The time that it takes one speaker to sit down and the next to begin.
pub const changeover = 30s

pub table Outlook | label: Str {
  likely          | "Likely"
  borderline      | "Borderline"
  unlikely        | "Unlikely to be reached"
}

pub data Slot { starts: Moment, ends: Moment, outlook: Outlook }

// Lays out speeches of these lengths, from `first` on, in a hearing whose time is up at `deadline`.
pub fn estimate(minutes: [u16], first: Moment, deadline: Moment) -> List<Slot> {
  claim result.size == minutes.size

  // Each speech lasts its speaker's minutes, and the next starts half a minute later.
  claim if result.size > 0 { result[0].starts == first }
  claim every i in 0..result.size { result[i].ends == result[i].starts + 1m * Int(minutes[i]) }
  claim every i in 1..result.size { result[i].starts == result[i - 1].ends + 30s }

  // No two people are told to speak at once.
  claim every i in 0..result.size {
    every j in 0..i { result[j].ends <= result[i].starts }
  }

  // Nobody is told to expect a turn that doesn't fit, or to give up on one that could start in
  // time.
  claim every slot in result {
    (slot.outlook is :likely) == (slot.starts < deadline and slot.ends <= deadline)
  }

  claim every slot in result { (slot.outlook is :unlikely) == (slot.starts >= deadline) }

  // There's one cut-off: everyone after someone who is unlikely to be reached is unlikely too.
  claim every i in 1..result.size {
    if result[i - 1].outlook is :unlikely { result[i].outlook is :unlikely }
  }

  var slots = List<Slot>(), starts = first
  for length in minutes {
    invariant every slot in slots { slot.starts <= starts }

    ends = starts + 1m * Int(length)
    slots.push(Slot { starts, ends, outlook: outlook(starts < deadline, ends <= deadline) })
    starts = ends + changeover
  }

  slots
}

table outlook(starts_in_time: Bool, ends_in_time: Bool) -> Outlook {
  true  | true  => :likely
  true  | false => :borderline
  false | _     => :unlikely
}
