// A matter's main screen, which shows anyone who will speak and when.
import ../../share/stages { Recesses, Stage }
import ../../src/account
import ../../src/board { Board, Speaker }
import ../../src/duplicates
import ../../src/matters
import ../../src/registration
import ./clock
import ./forecast { Forecast }
import ./labels { InRecess, PositionLabel, SpeakerName }
import ./layout { Shell }
import ./matter_page { MatterPage }
import ./order_table { OrderTable }
import ./podium_card { NowSpeaking, UpNext }
import ./register_form { RegisterCard }
import ./turns { Turn }
import ./your_minutes { YourMinutes }

view OrderScreen(id: Int) at "/matters/{id}" in Shell {
  live notice = await Server.matters.one(id)
  live shown = await Server.board.show(id)
  live viewer = await Server.account.viewer()
  live mine = await Server.registration.mine(id)
  live was_struck_out = await Server.duplicates.was_struck_out(id)
  live was_removed = await Server.registration.was_removed(id)
  live stage = @notice.sitting.stage
  live order = turns.of(@shown, @stage, @notice.recesses, clock.now)

  <MatterPage notice={@notice} is_clerk={@viewer?.is_clerk == true}>
    <div class="with-aside">
      if @mine is some(mine) {
        <aside class="card stack">
          <YourMinutes mine={mine} order={@order} is_concluded={@stage is :concluded}/>
        </aside>
      } else if @was_struck_out {
        <aside class="card stack">
          <h2>"Your registration"</h2>
          <p class="standing alert warning">
            "It was struck out as a duplicate, so this account can't register on this matter again. "
            "If that's a mistake, see a clerk."
          </p>
        </aside>
      } else if @was_removed or @stage is not :concluded {
        <aside class="card stack">
          if @was_removed {
            <p class="standing alert warning">
              "A clerk removed you from this list. That's on the public record."
            </p>
          }
          if @stage is not :concluded {
            <RegisterCard notice={@notice} is_signed_in={@viewer is not none}/>
          }
        </aside>
      }
      <div class="stack">
        <Proceedings
          shown={@shown}
          stage={@stage}
          recesses={@notice.recesses}
          order={@order}
          own_ticket={@mine?.ticket}
        />
      </div>
    </div>
  </MatterPage>
}

view Proceedings(
  shown: Board,
  stage: Stage,
  recesses: Recesses,
  order: List<Turn>,
  own_ticket: Int?,
) {
  if recesses.current is some(recess) { <div class="card"><InRecess recess={recess}/></div> }
  if shown.podium is some(podium) {
    <div class="card"><NowSpeaking podium={podium}/></div>
  } else if turns.next_to_call(shown, stage, recesses, clock.now) is some(speaker) {
    <div class="card"><UpNext speaker={speaker}/></div>
  }
  if turns.remainder(stage, recesses, clock.now) is some(rest) and not order.is_empty() {
    <Forecast order={order} deadline={rest.ends}/>
  }
  if stage is :concluded {
    <h2>"Left unheard"</h2>
  } else {
    <hgroup>
      <h2>"Running order"</h2>
      <p>"Positions take turns. Anyone who isn't reached is carried over to the next hearing."</p>
    </hgroup>
  }
  if order.is_empty() {
    <p class="empty">"Nobody is waiting to speak."</p>
  } else {
    <OrderTable order={order} own_ticket={own_ticket}/>
  }
  <OutOfLine heading="Missed their call" speakers={shown.passed_over}>
    "They get their place back when they return, or at the next hearing."
  </OutOfLine>
  <OutOfLine heading="Their spokesperson left" speakers={shown.stranded}>
    "They haven't been heard, and keep their place if they take their minutes back."
  </OutOfLine>
}

// Lists people who are unheard, but aren't in the running order.
view OutOfLine(heading: Str, speakers: List<Speaker>, children: view()) {
  if speakers.is_empty() { return }

  <hgroup><h2>{heading}</h2><p>children()</p></hgroup>
  <ul class="list out-of-line">
    for speaker in speakers {
      <li><SpeakerName speaker={speaker}/><PositionLabel position={speaker.position}/></li>
    }
  </ul>
}
