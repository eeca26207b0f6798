// What the scenes share: a clerk, and a matter that they've posted. scenes.tests builds on these.
import calls { ExportCall, Seen }
import test_tabs { BrowserTab, css }
import time
import server/scenarios { TestClient, anonymous }
import ../share/details { Details }
import ../share/positions { Position }
import ../share/stages { Length, Plan, RecessLength, Recesses }
import ./account { joined, signed_in }
import ./board { Board, Podium }
import ./registration { Registration }
import ./rows { UserName }
import ./duplicates
import ./gifts
import ./hearings { RecessId, Sitting }
import ./matters
import ./podium
import ./record { Row, Spoken }

pub data Chamber { clerk: TestClient, id: Int }

// By default each resident has 3 minutes, and a spokesperson may have 2 donors.
pub fn Chamber.new(details: Details = Details { title: "Mill Street", max_donors: 2 }) -> Chamber {
  clerk = signed_in("admin")
  id = clerk.send(Server.matters.post(details))
  Chamber { clerk, id }
}

// Scenes start at 9:00 on the same day.
pub fn tonight(minutes: Length = 30) -> Plan {
  starts = time.parse("2027-03-01T19:00:00Z") else panic("that's a valid time")
  Plan { starts, place: "City Hall", minutes }
}

// Returns what the person is told, or "" if the call is accepted.
pub fn refusal<T: Owned>(client: TestClient, call: ExportCall<T>) -> Text {
  _ = client.send(call) catch error { return error.message }
  ""
}

pub fn Chamber.sitting(self) -> Sitting { anonymous().send(Server.matters.one(@id)).sitting }
pub fn Chamber.seen(self) -> Seen<Sitting> { Seen.of(@sitting()) }

pub fn Chamber.schedule(self, minutes: Length = 30) {
  @clerk.send(Server.hearings.schedule(@seen(), tonight(minutes)))
}

pub fn Chamber.open(self, minutes: Length = 30) {
  @schedule()
  @clerk.send(Server.hearings.open(@seen(), minutes))
}

pub fn Chamber.close(self) { @clerk.send(Server.hearings.close(@seen())) }

pub fn Chamber.recesses(self) -> Recesses { anonymous().send(Server.matters.one(@id)).recesses }

// Names the recess that's under way, or else the next.
pub fn Chamber.recess_id(self) -> RecessId {
  RecessId { matter_id: @id, hearing: @sitting().hearing, number: @recesses().finished + 1 }
}

pub fn Chamber.call_recess(self, minutes: RecessLength = 10) {
  @clerk.send(Server.hearings.call_recess(@recess_id(), minutes))
}

// This is the call that a desk would make now, to give the recess a new length.
pub fn Chamber.new_length(self, minutes: RecessLength) -> ExportCall<()> {
  recess = @recesses().current else panic("there's no recess")
  Server.hearings.set_recess_length(@recess_id(), recess.expected_end, minutes)
}

pub fn Chamber.resume_hearing(self) { @clerk.send(Server.hearings.resume(@recess_id())) }

pub fn Chamber.board(self) -> Board { anonymous().send(Server.board.show(@id)) }
pub fn Chamber.order(self) -> List<Text> { @board().order.map(speaker => copy speaker.name) }

// Returns the running order with each speaker's pooled minutes, as in "Ann 6".
pub fn Chamber.minutes(self) -> List<Text> {
  @board().order.map(speaker => "{speaker.name} {speaker.minutes}")
}

pub fn Chamber.rows(self) -> List<Row> { anonymous().send(Server.record.show(@id)).rows }

pub fn Chamber.speeches(self) -> List<Spoken> {
  @rows().filter_map(row => if row.event is :spoke(speech) { some(copy speech) } else { none })
}

// Returns their ticket.
pub fn Chamber.at_desk(self, name: UserName, position: Position) -> Int {
  @clerk.send(Server.registration.register_at_desk(@id, name, position, "2 Desk Row"))
}

pub fn Chamber.start_next(self) {
  @clerk.send(Server.podium.start(Seen.of(@board().order[0].ticket)))
}

pub fn Chamber.pass_over_next(self) {
  @clerk.send(Server.podium.pass_over(Seen.of(@board().order[0].ticket)))
}

pub fn Chamber.speaking(self) -> Podium { @board().podium else panic("nobody is speaking") }

// These are the calls that a desk makes while it shows `current`.
pub fn pausing(current: Podium) -> ExportCall<()> {
  Server.podium.pause(current.speaker.ticket, current.started, current.timer.pauses)
}

pub fn resuming(current: Podium) -> ExportCall<()> {
  Server.podium.resume(current.speaker.ticket, current.started, current.timer.pauses)
}

pub fn Chamber.pause(self) { @clerk.send(pausing(@speaking())) }
pub fn Chamber.resume_speech(self) { @clerk.send(resuming(@speaking())) }

pub fn Chamber.record(self) {
  current = @speaking()
  @clerk.send(Server.podium.record(current.speaker.ticket, current.started))
}

// Returns what the clerk is told, or "" if it's done.
pub fn Chamber.undo_start(self) -> Text {
  current = @speaking()
  refusal(@clerk, Server.podium.cancel(current.speaker.ticket, current.started))
}

pub fn Chamber.hear_next(self) {
  @start_next()
  @record()
}

pub data Resident { client: TestClient, matter_id: Int, ticket: Int }

pub fn Chamber.resident(self, name: Str, position: Position) -> Resident {
  client = joined(name)
  ticket = client.send(Server.registration.register(@id, position, "1 Elm Street"))
  Resident { client, matter_id: @id, ticket }
}

pub fn Chamber.spokesperson(self, name: Str, position: Position) -> Resident {
  resident = @resident(name, position)
  resident.client.send(Server.gifts.set_spokesperson(resident.ticket, true))
  resident
}

// Ann (For), Bo (Against) and Cy (For) register in that order, and Ann takes gifts.
pub fn Chamber.three_residents(self) -> (Resident, Resident, Resident) {
  (@spokesperson("Ann", :support), @resident("Bo", :oppose), @resident("Cy", :support))
}

// These return what the resident is told, or "" if it's done.
pub fn Resident.give(self, to: Resident) -> Text {
  refusal(@client, Server.gifts.give(@ticket, to.ticket))
}

pub fn Resident.take_back(self, holder: Resident) -> Text {
  refusal(@client, Server.gifts.take_back(@ticket, holder.ticket))
}

pub fn Resident.change_to(self, position: Position) -> Text {
  refusal(@client, Server.registration.change_position(@ticket, position))
}

pub fn Resident.check_in(self) -> Text { refusal(@client, Server.registration.check_in(@ticket)) }

// Returns what the clerk is told, or "" if it's done.
pub fn Chamber.strike_out(self, duplicate: Resident, original: Resident) -> Text {
  refusal(@clerk, Server.duplicates.strike_out(duplicate.ticket, original.ticket))
}

// This is the call that a resident makes to withdraw, and that a clerk makes to remove someone.
pub fn withdrawing(ticket: Int) -> ExportCall<()> { Server.registration.withdraw(ticket) }

pub fn Resident.withdraw(self) { @client.send(withdrawing(@ticket)) }
pub fn Chamber.remove(self, ticket: Int) { @clerk.send(withdrawing(ticket)) }

pub fn Resident.registration(self) -> Registration {
  @client.send(Server.registration.mine(@matter_id)) else panic("they aren't registered")
}

// ## Pages

// Opens one of the matter's screens, such as "/desk", or else its running order.
pub fn Chamber.tab(self, client: TestClient, screen: Str = "") -> BrowserTab {
  client.open_tab("/matters/{@id}{screen}")
}

// Returns the text of each match, with plain spaces where a time of day has narrow ones.
pub fn shown(tab: BrowserTab, selector: Str) -> List<Text> {
  tab.texts(css(selector)).map(text => text.replace("\u{202f}", " "))
}

// Returns the rows of the record as a visitor downloads it, without the headings.
pub fn Chamber.download(self) -> List<Text> {
  tab = @tab(anonymous(), "/record")
  tab.click("Download the record")
  tab.downloads()[0].text().lines()[1..].map(line => line.replace("\u{202f}", " "))
}
