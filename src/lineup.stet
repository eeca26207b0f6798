// Reads from the store who is waiting on a matter, and who has spoken.
import ../share/positions { Position }
import ./rotation { Candidate }
import ./rows { Entry, Matter, Speech }
import ./state { State }

// What has become of someone's minutes. A donor's go the way of their spokesperson's, and are
// stranded if that person has left the list.
pub type Standing = waiting | passed_over | speaking | heard | stranded

pub fn standing(db: State, matter: Matter, ticket: Int, entry: Entry) -> Standing {
  voice = entry.voice(ticket)
  if db.speeches.get(voice) is some(speech) {
    return if speech.ended is none { :speaking } else { :heard }
  }

  speaker = db.entries.get(voice) else return :stranded
  if speaker.is_passed_over(matter) { :passed_over } else { :waiting }
}

// Returns those who could be called to the podium.
pub fn waiting(db: State, matter_id: Int) -> List<Candidate> {
  // Nobody is forgotten.
  claim every ticket: Int {
    if is_waiting(db, matter_id, ticket) {
      any person in result { person.ticket == ticket }
    }
  }

  // Nobody else is listed, so that leaves out donors and those who have been heard.
  claim every person in result {
    is_waiting(db, matter_id, person.ticket)
      and db.entries.row(person.ticket) is some(listed)
      and person.position == listed.position
      and person.first_hearing == listed.first_hearing
  }

  // Nobody is listed twice.
  claim every i in 0..result.size {
    every j in 0..i { result[j].ticket != result[i].ticket }
  }

  matter = db.matters.get(matter_id) else return []
  entries(db, matter_id).filter_map(((ticket, entry)) => {
    if entry.given_to is not none or standing(db, matter, ticket, entry) is not :waiting {
      return none
    }

    some(candidate(ticket, entry))
  })
}

// Whoever still holds their minutes, and hasn't missed their call at this hearing, is waiting.
pub spec fn is_waiting(db: State, matter_id: Int, ticket: Int) -> Bool {
  db.matters.row(matter_id) is some(current)
    and db.entries.row(ticket) is some(listed)
    and listed.matter_id == matter_id
    and listed.given_to is none
    and listed.missed_hearing != current.hearing
    and db.speeches.row(ticket) is none
}

// Turns go round the positions from the last speaker's, to whoever has waited longest there.
pub spec fn is_next(db: State, matter_id: Int, ticket: Int) -> Bool {
  last = latest_speech(db, matter_id)?.position
  speaker = db.entries.row(ticket) else return false
  is_waiting(db, matter_id, ticket) and every other: Int {
    if is_waiting(db, matter_id, other) and db.entries.row(other) is some(rival) {
      (steps_round(last, speaker.position), speaker.first_hearing, ticket)
        <= (steps_round(last, rival.position), rival.first_hearing, other)
    }
  }
}

spec fn steps_round(last: Position?, position: Position) -> Int {
  if position == follower(last) { 0 } else if position == follower(follower(last)) { 1 } else { 2 }
}

spec fn follower(last: Position?) -> Position {
  match last {
    some(:support) => :oppose
    some(:oppose) => :neutral
    else => :support
  }
}

// Returns the tickets of those who would be waiting, if they hadn't missed their call.
pub fn passed_over(db: State, matter_id: Int) -> List<Int> {
  claim every ticket: Int {
    if has_missed_call(db, matter_id, ticket) { result.has(ticket) }
  }

  claim every ticket in result { has_missed_call(db, matter_id, ticket) }

  matter = db.matters.get(matter_id) else return []
  entries(db, matter_id).filter_map(((ticket, entry)) => {
    if entry.given_to is not none or standing(db, matter, ticket, entry) is not :passed_over {
      return none
    }

    some(ticket)
  })
}

pub spec fn has_missed_call(db: State, matter_id: Int, ticket: Int) -> Bool {
  db.matters.row(matter_id) is some(current)
    and db.entries.row(ticket) is some(listed)
    and listed.matter_id == matter_id
    and listed.given_to is none
    and listed.missed_hearing == current.hearing
    and db.speeches.row(ticket) is none
}

// Returns the tickets of the donors whose spokesperson has left the list.
pub fn stranded(db: State, matter_id: Int) -> List<Int> {
  claim every ticket: Int {
    if is_stranded(db, matter_id, ticket) { result.has(ticket) }
  }

  claim every ticket in result { is_stranded(db, matter_id, ticket) }

  entries(db, matter_id).filter_map(((ticket, entry)) => {
    if db.entries.has(try entry.given_to) { none } else { some(ticket) }
  })
}

spec fn is_stranded(db: State, matter_id: Int, ticket: Int) -> Bool {
  db.entries.row(ticket) is some(listed)
    and listed.matter_id == matter_id
    and listed.given_to is some(to)
    and db.entries.row(to) is none
}

pub fn candidate(ticket: Int, entry: Entry) -> Candidate {
  Candidate { ticket, position: entry.position, first_hearing: entry.first_hearing }
}

// Returns everyone on the list, with their tickets, in the order that they registered.
pub fn entries(db: State, matter_id: Int) -> List<(Int, Entry)> {
  claim every ticket: Int {
    if db.entries.row(ticket) is some(listed) and listed.matter_id == matter_id {
      any row in result { row.0 == ticket and identical(row.1, listed) }
    }
  }

  db.entries.all_with_key(it => it.matter, matter_id).to_list()
}

pub fn donor_count(db: State, ticket: Int) -> Int { db.entries.count_by(it => it.given_to, ticket) }

pub fn donor_names(db: State, ticket: Int) -> List<Text> {
  db.entries.all_with_key(it => it.given_to, ticket).map(row => Text(row.value().name))
}

pub fn pooled_minutes(db: State, matter: Matter, ticket: Int) -> Int {
  matter.details.minutes_each * (1 + donor_count(db, ticket))
}

pub fn at_podium(db: State, matter_id: Int) -> (Int, Speech)? {
  db.speeches.find(it => it.podium, matter_id)
}

// Returns the speech with the highest turn, which may be under way or from an earlier hearing.
pub fn latest_speech(db: State, matter_id: Int) -> Speech? {
  claim every ticket: Int {
    if db.speeches.row(ticket) is some(speech) and speech.matter_id == matter_id {
      result is some(latest) and speech.turn <= latest.turn
    }
  }

  claim if result is some(latest) {
    latest.matter_id == matter_id and any ticket: Int { db.speeches.row(ticket) == latest }
  }

  db.speeches.all_with_key(it => it.matter, matter_id).values().max_by(speech => speech.turn)
}

pub fn last_position(db: State, matter_id: Int) -> Position? {
  latest_speech(db, matter_id)?.position
}
