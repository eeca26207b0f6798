// The rows that the server saves. state.stet puts them in tables.
import server/store
import ../share/details { Details }
import ../share/positions { Position }
import ../share/stages { Plan, Recesses, Stage }
import ../share/timers { Timer }

pub type UserName = Text
  where not it.is_blank() and it.char_count() <= 100, "Enter a name of up to 100 characters."

pub type Address = Text
  where not it.is_blank() and it.char_count() <= 200, "Enter an address of up to 200 characters."

// One question before the city. It has one speakers' list, however many hearings that takes.
// `hearing` is the number of the one that's open, or else of the next.
pub data Matter {
  details: Details,
  hearing: Int = 1,
  stage: Stage = :unscheduled,
  recesses: Recesses = Recesses {},
}

pub fn Matter.open_hearing(self) -> Int? {
  if @stage is :in_session(_) { @hearing } else { none }
}

pub data ClosedHearing { plan: Plan, closed: Moment }

pub data FinishedRecess { started: Moment, ended: Moment, incidents_before: Int }

// One person's place on a matter's list. It's saved under their ticket.
pub data Entry {
  matter_id: Int,
  resident_id: Text?,  // This is none for someone who registered at the desk.
  name: UserName,
  position: Position,
  first_hearing: Int,
  is_spokesperson: Bool = false,  // Whether others may give them minutes.
  given_to: Int? = none,          // The ticket of the spokesperson who has their minutes.
  missed_hearing: Int? = none,    // The hearing at which they were called and weren't there.
}

// Returns the ticket of the only speech that can use the minutes of the entry under `ticket`.
pub fn Entry.voice(self, ticket: Int) -> Int { @given_to else ticket }

// Carrying people over takes no edit, so it can't miss anyone: the matter just moves on to its next
// hearing.
pub fn Entry.is_carried_over(self, matter: Matter) -> Bool { @first_hearing < matter.hearing }

pub fn Entry.is_passed_over(self, matter: Matter) -> Bool { @missed_hearing == matter.hearing }

pub data EntryIndexes {
  matter: store.Index<Int>,
  resident: store.Index<(Text, Int)>,
  given_to: store.Index<Int>,
}

pub EntryIndexes is store.Indexes<Int, Entry> {
  fn add_keys(edit self, _ticket: Int, entry: Entry) {
    @matter.add(entry.matter_id)
    if entry.resident_id is some(id) { @resident.add_unique((id, entry.matter_id)) }
    if entry.given_to is some(ticket) { @given_to.add(ticket) }
  }
}

// A speech is saved under its speaker's ticket, so nobody can have two. `turn` counts a matter's
// speeches from 1, and `ended` is none while the speaker is at the podium.
pub data Speech {
  matter_id: Int,
  hearing: Int,
  turn: Int,
  position: Position,
  minutes: Int,
  started: Moment,
  ended: Moment? = none,
  // How many incidents its matter had when it began. Times can't give that order, since they can
  // tie, and a clock can be set back.
  incidents_before: Int = 0,
  recesses_before: Int = 0,  // The same for its hearing's recesses.
  timer: Timer = Timer {},
}

pub fn Speech.paused(self, now: Moment) -> Speech {
  Speech { ..self, timer: @timer.paused(@started, now) }
}

// Whether the time that it's been charged lies within it.
pub spec fn Speech.adds_up(self) -> Bool {
  switched = @timer.switched else @started
  @timer.fits(@started) and switched <= (@ended else switched)
}

pub data SpeechIndexes { matter: store.Index<Int>, podium: store.Index<Int> }

pub SpeechIndexes is store.Indexes<Int, Speech> {
  fn add_keys(edit self, _ticket: Int, speech: Speech) {
    @matter.add(speech.matter_id)

    // Since this key is unique, the store itself refuses a second speaker at the same time.
    if speech.ended is none { @podium.add_unique(speech.matter_id) }
  }
}

// A missed call, a strike or a clerk's removal, as the public record keeps it. It has its own copy
// of each name, since it outlasts the entries. `hearing` is none if it happened between hearings.
pub data Incident {
  ticket: Int,
  name: UserName,
  position: Position,
  hearing: Int?,
  at: Moment,
  kind: IncidentKind,
}

pub type IncidentKind = missed_call | struck_out(Strike) | removed

pub data Strike {
  resident_id: Text?,  // The account that was struck out, or none for a card from the desk.
  original: Int,       // The ticket of the entry that it repeated.
  original_name: UserName,
  spokesperson: UserName?,  // Who lost its minutes, if anyone on the list had them.
}

pub data IncidentIndexes {
  missed: store.Index<(Int, Int)>,   // by the ticket and the hearing
  struck: store.Index<(Text, Int)>,  // by the account and the matter
}

pub IncidentIndexes is store.Indexes<(Int, Int), Incident> {
  fn add_keys(edit self, key: (Int, Int), incident: Incident) {
    match incident.kind {
      :missed_call => if incident.hearing is some(hearing) {
        @missed.add((incident.ticket, hearing))
      }
      :struck_out(strike) => if strike.resident_id is some(id) { @struck.add((id, key.0)) }
      :removed => {}
    }
  }
}
