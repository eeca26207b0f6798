// Plays generated evenings against the server and against a plain model with paper cards. They have
// to agree on what's allowed, and on the board and the record after every step.
import calls { Seen }
import server/scenarios { anonymous, wait }
import ./board
import ./chamber { Chamber, Resident, refusal, resuming, withdrawing }
import ./gifts
import ./main { play }
import ./podium
import ./record
import ./registration

// The model's time goes in these, and all of an evening's calls take less than one.
const tick = 30s

type Person = Int where 0 <= it < 6

type Step =
  | register_again(Person, Position)
  | remove(Person, Position)
  | change_position(Person, Position)
  | give(Person, Person)
  | take_back(Person)
  | check_in(Person)
  | everyone_checks_in
  | clerk_checks_in(Person)
  | start_or_record
  | cancel
  | cancel_late
  | pass_over
  | strike_out(Person, Person)
  | next_hearing
  | pause_or_resume
  | recess_or_resume
  | time_passes

data Card {
  person: Int,
  name: Text,
  ticket: Int,
  position: Position,
  holder: Int,
  is_missing: Bool = false,
  calls_missed: Int = 0,
  is_used: Bool = false,
  is_carried_over: Bool = false,
}

data Called { card: Card, hearing: Int, minutes: Int }

// A line in the clerk's book, which is written as things happen.
data Noted {
  name: Text?,
  position: Position?,
  hearing: Int?,
  event: Text,
  ticks_spoken: Int = 0,
  ticks_stopped: Int = 0,
}

// The cards are in the order that they were handed in.
data Evening {
  chamber: Chamber,
  residents: List<Resident> = [],
  cards: List<Card> = [],
  hearing: Int = 1,
  called: List<Called> = [],
  book: List<Noted> = [],
  is_podium_busy: Bool = false,
  is_paused: Bool = false,
  is_in_recess: Bool = false,
  ticks_left: Int = 60,
}

test "the server agrees with a plain model" (steps: [Step; 36]) with scenarios {
  set_time_limit(10m)
  play(() => {
    var evening = Evening { chamber: Chamber() }
    positions: [Position] = [:oppose, :oppose, :support, :oppose, :neutral, :oppose]
    for person, position in positions {
      name: Text = "resident-{person}"
      resident = evening.chamber.spokesperson(name, position)
      evening.cards.push(Card {
        person,
        name,
        ticket: resident.ticket,
        position,
        holder: resident.ticket,
      })

      evening.residents.push(resident)
    }

    evening.chamber.open()
    for step in steps {
      evening.take_step(step)
      evening.compare()
    }
  })
}

fn Evening.compare(self) {
  board = @chamber.board()
  expect board.order.map(it => (it.ticket, it.minutes, it.is_carried_over))
    == @order().map(card => (card.ticket, 3 * @held_by(card), card.is_carried_over))
  expect board.order.map(it => it.position) == @order().map(card => card.position)
  expect board.passed_over.map(it => it.ticket)
    == @cards
      .filter(card => card.is_missing and card.holder == card.ticket)
      .map(card => card.ticket)
  expect board.stranded.map(it => it.ticket)
    == @cards.filter(card => @cards.all(it => it.ticket != card.holder)).map(card => card.ticket)

  var heard = copy @called
  speaking = if @is_podium_busy { heard.pop() } else { none }
  expect board.podium.map(it => (it.speaker.ticket, it.speaker.minutes))
    == speaking.map(it => (it.card.ticket, it.minutes))

  expect @chamber.speeches().map(it => (it.turn, it.minutes))
    == List.filled_by(heard.size, i => (Int(i) + 1, heard[i].minutes))
  expect @chamber.rows().map(as_noted)
    == @book.filter(line => line.event is not "speaking" | "in recess")
  expect (board.podium?.timer.is_paused else false) == @is_paused

  plan = @chamber.sitting().stage.plan() else panic("a hearing is open")
  left = @chamber.recesses().time_left(plan, anonymous().send(Server.board.time()))
  expect left.round_up(tick) / tick == @ticks_left
}

fn as_noted(row: record.Row) -> Noted {
  event: Text = match row.event {
    :spoke(_) => "spoke"
    :not_here => "not here"
    :removed => "removed"
    :recess(_) => "recess"
    :struck_out(strike) => "repeats {strike.repeated}, from {strike.spokesperson else "nobody"}"
  }

  (spoken, stopped): (Duration, Duration) = match row.event {
    :spoke(speech) => (speech.length, speech.paused else 0s)
    :recess(length) => (0s, length)
    else => (0s, 0s)
  }

  Noted {
    name: row.name,
    position: row.position,
    hearing: row.hearing,
    event,
    ticks_spoken: spoken / tick,
    ticks_stopped: stopped / tick,
  }
}

fn Evening.note(edit self, card: Card, event: Str) {
  @book.push(Noted { name: card.name, position: card.position, hearing: @hearing, event })
}

fn Evening.take_step(edit self, step: Step) {
  match step {
    :register_again(person, position) => @register_again(person, position, is_removed: false)
    :remove(person, position) => @register_again(person, position, is_removed: true)
    :change_position(person, position) => @change_position(person, position)
    :give(person, to) => @give(person, to)
    :take_back(person) => @take_back(person)
    :check_in(person) => @check_in(person)
    :everyone_checks_in => for person in 0..6 { @check_in(person) }
    :clerk_checks_in(person) => @clerk_checks_in(person)
    :start_or_record => @start_or_record()
    :cancel => if @is_podium_busy { @cancel() }
    :cancel_late => if @is_podium_busy { @cancel_late() }
    :pass_over => if not @is_podium_busy { @pass_over() }
    :strike_out(person, original) => @strike_out(person, original)
    :next_hearing => if not @is_podium_busy { @next_hearing() }
    :pause_or_resume => if @is_podium_busy { @pause_or_resume() }
    :recess_or_resume => @recess_or_resume()
    :time_passes => @time_passes()
  }
}

fn Evening.order(self) -> List<Card> {
  var left = @cards.filter(it => it.holder == it.ticket and not it.is_used and not it.is_missing)
  var order = List<Card>()
  var side: Int = if @called.last() is some(last) { Int(last.card.position) + 1 } else { 0 }
  while not left.is_empty() {
    if left.find_where(card => Int(card.position) == side % 3) is some(at) {
      order.push(left.remove(at))
    }

    side += 1
  }

  order
}

fn Evening.held_by(self, speaker: Card) -> Int { @cards.count(it => it.holder == speaker.ticket) }

fn Evening.place_of(self, person: Int) -> Int {
  @cards.find_where(card => card.person == person) else panic("everyone has a card")
}

fn Evening.card(self, person: Int) -> Card { @cards[@place_of(person)] }

// They first leave the list, by withdrawing or because the clerk removes them.
fn Evening.register_again(edit self, person: Person, position: Position, is_removed: Bool) {
  (card, client) = (@card(person), copy @residents[person].client)
  is_allowed = card.holder == card.ticket and not card.is_used
  caller = if is_removed { copy @chamber.clerk } else { copy client }
  expect (refusal(caller, withdrawing(card.ticket)) == "") == is_allowed
  expect client.send(Server.registration.was_removed(@chamber.id)) == (is_allowed and is_removed)
  if not is_allowed { return }

  if is_removed { @note(card, "removed") }
  ticket = client.send(Server.registration.register(@chamber.id, position, "1 Elm Street"))
  client.send(Server.gifts.set_spokesperson(ticket, true))
  @residents[person].ticket = ticket
  @cards.retain(other => other.person != person)
  @cards.push(Card { person, name: card.name, ticket, position, holder: ticket })
}

// The card stays where it is in the pile, and only its position is rewritten.
fn Evening.change_position(edit self, person: Person, position: Position) {
  card = @card(person)
  is_pooled = @cards.any(other => {
    other.person != person and (other.holder == card.ticket or other.ticket == card.holder)
  })

  is_allowed = position == card.position or not (card.is_used or is_pooled)
  expect (@residents[person].change_to(position) == "") == is_allowed
  if is_allowed { @cards[@place_of(person)].position = position }
}

fn Evening.give(edit self, person: Person, to: Person) {
  (donor, receiver) = (@card(person), @card(to))
  is_allowed = person != to
    and donor.position == receiver.position
    and [donor, receiver].all(card => card.holder == card.ticket and not card.is_used)
    and @held_by(donor) == 1
    and @held_by(receiver) < 3

  expect (@residents[person].give(@residents[to]) == "") == is_allowed
  if is_allowed { @cards[@place_of(person)].holder = receiver.ticket }
}

fn Evening.take_back(edit self, person: Person) {
  card = @card(person)
  is_allowed = card.holder != card.ticket and not card.is_used
  told = refusal(@residents[person].client, Server.gifts.take_back(card.ticket, card.holder))
  expect (told == "") == is_allowed
  if is_allowed { @cards[@place_of(person)].holder = card.ticket }
}

fn Evening.check_in(edit self, person: Person) {
  card = @card(person)
  is_allowed = not card.is_missing or card.calls_missed == 1
  expect (@residents[person].check_in() == "") == is_allowed
  if is_allowed { @cards[@place_of(person)].is_missing = false }
}

fn Evening.clerk_checks_in(edit self, person: Person) {
  @chamber.clerk.send(Server.registration.check_in(@card(person).ticket))
  @cards[@place_of(person)].is_missing = false
}

fn Evening.start_or_record(edit self) {
  if @is_podium_busy {
    @chamber.record()
    for edit line in @book {
      if line.event == "speaking" { line.event = "spoke" }
    }

    (@is_podium_busy, @is_paused) = (false, false)
  } else if @order().first() is some(next) {
    expect (refusal(@chamber.clerk, Server.podium.start(Seen.of(next.ticket))) != "")
      == @is_in_recess
    if @is_in_recess { return }
    for edit card in @cards {
      if card.holder == next.ticket { card.is_used = true }
    }

    @called.push(Called { card: next, hearing: @hearing, minutes: 3 * @held_by(next) })
    @note(next, "speaking")
    @is_podium_busy = true
  }
}

fn Evening.cancel(edit self) {
  is_allowed = @book.any(it => it.event == "speaking" and it.ticks_spoken + it.ticks_stopped == 0)
  expect (@chamber.undo_start() == "") == is_allowed
  if not is_allowed { return }

  canceled = @called.pop() else panic("someone was called")
  for edit card in @cards {
    if card.holder == canceled.card.ticket { card.is_used = false }
  }

  @book.retain(line => line.event != "speaking")
  (@is_podium_busy, @is_paused) = (false, false)
}

fn Evening.cancel_late(edit self) {
  @time_passes()
  expect @chamber.undo_start() != ""
  @start_or_record()
}

fn Evening.pass_over(edit self) {
  order = @order()
  next = order.first() else return
  told = refusal(@chamber.clerk, Server.podium.pass_over(Seen.of(next.ticket)))
  expect (told != "") == @is_in_recess
  if @is_in_recess { return }

  @cards[@place_of(next.person)].is_missing = true
  @cards[@place_of(next.person)].calls_missed += 1
  @note(next, "not here")
}

// A new account then takes that person's seat, so that every later step still has someone to play
// it.
fn Evening.strike_out(edit self, person: Person, original: Person) {
  card = @card(person)
  is_allowed = person != original and not card.is_used
  expect (@chamber.strike_out(@residents[person], @residents[original]) == "") == is_allowed
  if not is_allowed { return }

  holder = @cards.first_where(it => it.ticket == card.holder and it.person != person)
  @note(card, "repeats {@card(original).name}, from {holder?.name else "nobody"}")
  registering = Server.registration.register(@chamber.id, card.position, "1 Elm Street")
  expect refusal(@residents[person].client, registering) != ""

  name: Text = "successor-{card.ticket}"
  @residents[person] = @chamber.spokesperson(name, card.position)
  ticket = @residents[person].ticket
  @cards.retain(other => other.person != person)
  @cards.push(Card { person, name, ticket, position: card.position, holder: ticket })
}

fn Evening.next_hearing(edit self) {
  @chamber.close()
  @chamber.open()
  @end_recess()
  @hearing += 1
  @ticks_left = 60
  for edit card in @cards {
    (card.is_missing, card.calls_missed, card.is_carried_over) = (false, 0, true)
  }
}

fn Evening.pause_or_resume(edit self) {
  if @is_paused {
    expect (refusal(@chamber.clerk, resuming(@chamber.speaking())) != "") == @is_in_recess
    @is_paused = @is_in_recess
  } else {
    @chamber.pause()
    @is_paused = true
  }
}

fn Evening.recess_or_resume(edit self) {
  if @is_in_recess {
    @chamber.resume_hearing()
    @end_recess()
  } else {
    @chamber.call_recess(1)
    @book.push(Noted { name: none, position: none, hearing: @hearing, event: "in recess" })
    (@is_in_recess, @is_paused) = (true, @is_podium_busy)
  }
}

fn Evening.end_recess(edit self) {
  for edit line in @book {
    if line.event == "in recess" { line.event = "recess" }
  }

  @is_in_recess = false
}

fn Evening.time_passes(edit self) {
  wait(tick)
  if not @is_in_recess { @ticks_left -= 1 }
  for edit line in @book {
    if line.event == "speaking" and not @is_paused {
      line.ticks_spoken += 1
    } else if line.event is "speaking" | "in recess" {
      line.ticks_stopped += 1
    }
  }
}
