// What a resident who has registered sees of their own minutes, and what they can do with them.
import locale
import widgets/dialog
import ../../src/gifts
import ../../src/registration { Gift, Registration }
import ./labels { OutlookLabel, PositionLabel }
import ./position_dialog { PositionDialog }
import ./turns { Turn }

pub view YourMinutes(mine: Registration, order: List<Turn>, is_concluded: Bool) {
  var is_changing = false

  <div class="row">
    <h2>"Your minutes"</h2>
    <span class="end"><PositionLabel position={mine.position}/></span>
  </div>
  if is_concluded and mine.standing is not :heard {
    <p class="standing">"This matter was concluded before your turn came."</p>
  } else {
    <p class="standing" class.alert={needs_attention(mine)} class.warning={needs_attention(mine)}>
      {explanation(mine)}
    </p>
    voice = mine.gift?.ticket else mine.ticket
    if order.first_where(turn => turn.speaker.ticket == voice) is some(turn) {
      <YourTurn turn={turn}/>
    }
    if mine.gift is none and mine.standing is :passed_over and mine.may_check_in {
      <button class="primary" on.click={await Server.registration.check_in(mine.ticket)}>
        "I'm here now"
      </button>
    }
    if mine.gift is none and not is_used(mine) { <Pooling mine={mine} order={order}/> }
  }
  if not is_used(mine) {
    if not is_concluded {
      <button on.click={@is_changing = true}>"Change position"</button>
    }
    if mine.gift is some(gift) {
      <TakeBack ticket={mine.ticket} gift={gift}/>
    } else {
      <Withdraw mine={mine}/>
    }
  }

  // This stays open if a change becomes too late meanwhile, so that they're told why.
  if @is_changing {
    <PositionDialog title="Change your position" person={mine} on.close={@is_changing = false}/>
  }
}

fn is_used(mine: Registration) -> Bool { mine.standing is :speaking | :heard }
fn needs_attention(mine: Registration) -> Bool { mine.standing is :passed_over | :stranded }

fn explanation(mine: Registration) -> Text {
  match (mine.standing, mine.gift?.name) {
    (:stranded, _) => "Your spokesperson has left the list. Take your minutes back to use them."
    (:waiting, none) if mine.is_carried_over => "You were carried over, and have kept your place."
    (:waiting, none) => "You're on the list."
    (:waiting, some(name)) => "{name} will speak for you."
    (:passed_over, none) if not mine.may_check_in =>
      "You've missed your call more than once, so only a clerk can check you in."
    (:passed_over, none) => "You missed your call, but you still have your place."
    (:passed_over, some(name)) =>
      "{name} missed their call. You can wait, or take your minutes back."
    (:speaking, none) => "You have the floor."
    (:speaking, some(name)) => "{name} is speaking for you now."
    (:heard, none) => "You've been heard. Thank you for taking part."
    (:heard, some(name)) => "{name} spoke for you. Thank you for taking part."
  }
}

view YourTurn(turn: Turn) {
  <dl class="figures">
    <div><dt>"Place"</dt><dd>{turn.number}</dd></div>
    <div><dt>"Minutes"</dt><dd>{turn.speaker.minutes}</dd></div>
    if turn.slot is not none { <div><dt>"Starts about"</dt><dd>{turn.time()}</dd></div> }
  </dl>
  if turn.slot is some(slot) and slot.outlook is not :likely {
    <p><OutlookLabel outlook={slot.outlook}/></p>
    <small class="muted">
      "If time runs out, you're carried over, ahead of newcomers who share your position."
    </small>
  }
}

view Pooling(mine: Registration, order: List<Turn>) {
  // The switch shows the value that's being saved until the server replies.
  live is_spokesperson = Server.gifts.set_spokesperson.pending_for(mine.ticket)?.is_spokesperson
    else mine.is_spokesperson

  <h3>"Pool your time"</h3>
  if mine.donors.is_empty() {
    <Spokespeople mine={mine} order={order}/>
  } else {
    <p>"You also speak for {locale.list(mine.donors)}."</p>
  }
  <label>
    <input
      type="checkbox"
      role="switch"
      checked={@is_spokesperson}
      on.change={Server.gifts.set_spokesperson(mine.ticket, checked)}
    />
    "Let others give me their minutes"
  </label>
}

view Spokespeople(mine: Registration, order: List<Turn>) {
  live offered = order.filter(turn => {
    turn.speaker.has_room
      and turn.speaker.position == mine.position
      and turn.speaker.ticket != mine.ticket
  })

  if @offered.is_empty() {
    <p class="muted">"Nobody else who shares your position is taking minutes right now."</p>
  } else {
    <ul class="list spokespeople">
      for turn in @offered key turn.speaker.ticket {
        <li>
          <div>
            <strong>{turn.speaker.name}</strong>
            <small>
              "Place {turn.number}"
              if turn.slot is some(slot) { " · {slot.outlook.label}" }
            </small>
          </div>
          <button
            aria-label="Give my minutes to {turn.speaker.name}"
            on.click={await Server.gifts.give(mine.ticket, turn.speaker.ticket)}
          >
            "Give minutes"
          </button>
        </li>
      }
    </ul>
  }
}

view TakeBack(ticket: Int, gift: Gift) {
  <button on.click={await Server.gifts.take_back(ticket, gift.ticket)}>
    "Take back my minutes"
  </button>
}

view Withdraw(mine: Registration) {
  live detail = if mine.donors.is_empty() {
    "You'll lose your place. If you only want to change position, you don't have to leave."
  } else {
    "You'll lose your place, and {locale.list(mine.donors)} will have nobody to speak for them."
  }

  <button
    on.click={
      if await dialog.confirm(
        "Leave the list?",
        detail: @detail,
        accept: "Leave the list",
        is_destructive: true,
      ) {
        await Server.registration.withdraw(mine.ticket)
      }
    }
  >
    "Withdraw"
  </button>
}
