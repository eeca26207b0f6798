// Where a clerk runs a hearing. For anyone else a query is refused, and they get the error page.
import calls
import icons { Icon }
import widgets/dialog
import ../../share/false_starts
import ../../src/board { Podium, Speaker }
import ../../src/matters
import ../../src/podium
import ../../src/registration
import ./clock
import ./forecast { Forecast }
import ./hearing_controls { HearingControls }
import ./labels { InRecess }
import ./layout { Shell }
import ./matter_page { MatterPage }
import ./order_table { OrderTable }
import ./podium_card { NowSpeaking, UpNext }
import ./room { Room }

view DeskScreen(id: Int) at "/matters/{id}/desk" in Shell {
  live everyone = await Server.registration.everyone(id)
  live notice = await Server.matters.one(id)
  live shown = await Server.board.show(id)
  live room = Room(@notice, @shown, clock.now)

  <MatterPage notice={@notice} is_clerk>
    <div class="with-aside">
      <FloorControls room={@room}/>
      <aside class="card stack">
        <HearingControls
          sitting={@notice.sitting}
          recesses={@notice.recesses}
          unheard={@everyone.count(it => it.standing is not :heard)}
          is_podium_busy={@room.floor is :speaking(_)}
        />
        if not @shown.passed_over.is_empty() { <Latecomers speakers={@shown.passed_over}/> }
      </aside>
      if @room.order.is_empty() {
        <p class="empty">"Nobody is waiting to speak."</p>
      } else {
        <div class="stack">
          <Forecast room={@room}/>
          <OrderTable order={@room.order}/>
        </div>
      }
    </div>
  </MatterPage>
}

view FloorControls(room: Room) {
  if room.recess is none and room.floor is :empty { return }

  <div class="stack">
    if room.recess is some(recess) { <div class="card"><InRecess recess={recess}/></div> }
    match room.floor {
      :speaking(current) => <SpeechControls
        current={current}
        is_in_recess={room.recess is not none}
        key={current.speaker.ticket}
      />
      :up_next(speaker) => <CallControls speaker={speaker}/>
      :time_is_up => <p class="alert warning time-is-up">
        "Time is up. Extend the hearing, or close it to carry the rest over."
      </p>
      :empty => {}
    }
  </div>
}

// If the order changes under the clerk's hand, their next press is stopped once, so that they
// notice.
view CallControls(speaker: Speaker) {
  live decision = calls.deciding_on(speaker.ticket)

  <div class="card stack">
    <UpNext speaker={speaker}/>
    <div class="row podium-buttons">
      <button class="primary" on.click={await Server.podium.start(@decision.seen)}>
        <Icon name={icons.play}/>"Start their time"
      </button>
      <button on.click={await Server.podium.pass_over(@decision.seen)}>"Not here"</button>
    </div>
  </div>
}

// "Record" is at the other end from "Start", so that a double click can't use up someone's minutes.
// "Pause" and "Resume" come first, so that they stay put when the undo goes.
view SpeechControls(current: Podium, is_in_recess: Bool) {
  <div class="card stack">
    <NowSpeaking podium={current}/>
    <div class="row podium-buttons">
      <PauseButton current={current} is_in_recess={is_in_recess}/>
      if false_starts.can_be_undone(current.started, clock.now) {
        <button
          on.click={
            detail = "{current.speaker.name} goes back on the list, with all their minutes."
            if await dialog.confirm("Undo this start?", detail: detail, accept: "Undo the start") {
              await Server.podium.cancel(current.speaker.ticket, current.started)
            }
          }
        >
          "Started by mistake"
        </button>
      }
      <button
        class="primary end"
        on.click={await Server.podium.record(current.speaker.ticket, current.started)}
      >
        <Icon name={icons.check}/>"End and record"
      </button>
    </div>
  </div>
}

// The page drops the second half of a double click, which would otherwise land on the other button.
view PauseButton(current: Podium, is_in_recess: Bool) {
  (ticket, pauses) = (current.speaker.ticket, current.timer.pauses)

  if current.timer.is_paused {
    <button
      disabled={is_in_recess}
      on.click={await Server.podium.resume(ticket, current.started, pauses)}
    >
      <Icon name={icons.play}/>"Resume"
    </button>
  } else {
    <button on.click={await Server.podium.pause(ticket, current.started, pauses)}>
      <Icon name={icons.pause}/>"Pause"
    </button>
  }
}

view Latecomers(speakers: List<Speaker>) {
  <h3>"Missed their call"</h3>
  <ul class="list">
    for speaker in speakers {
      <li>
        <div>{speaker.name}</div>
        <button
          aria-label="{speaker.name} is back"
          on.click={await Server.registration.check_in(speaker.ticket)}
        >
          "Is back"
        </button>
      </li>
    }
  </ul>
}
