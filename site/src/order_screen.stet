// A matter's main screen, which shows anyone who will speak and when.
import ../../src/account
import ../../src/board { Speaker }
import ../../src/duplicates
import ../../src/matters
import ../../src/registration
import ./clock
import ./forecast { Forecast }
import ./labels { InRecess, PositionLabel, SpeakerName }
import ./layout { Shell }
import ./matter_page { MatterPage }
import ./order_table { OrderTable }
import ./podium_card { NowSpeaking, UpNext }
import ./room { Room }
import ./your_registration { YourRegistration }

view OrderScreen(id: Int) at "/matters/{id}" in Shell {
  live notice = await Server.matters.one(id)
  live shown = await Server.board.show(id)
  live viewer = await Server.account.viewer()
  live mine = await Server.registration.mine(id)
  live was_struck_out = await Server.duplicates.was_struck_out(id)
  live was_removed = await Server.registration.was_removed(id)
  live room = Room(@notice, @shown, clock.now)

  <MatterPage notice={@notice} is_clerk={@viewer?.is_clerk == true}>
    <div class="with-aside">
      <YourRegistration
        notice={@notice}
        order={@room.order}
        is_signed_in={@viewer is not none}
        mine={@mine}
        was_struck_out={@was_struck_out}
        was_removed={@was_removed}
      />
      <div class="stack">
        <Proceedings room={@room} own_ticket={@mine?.ticket}/>
        <OutOfLine heading="Missed their call" speakers={@shown.passed_over}>
          "They get their place back when they return, or at the next hearing."
        </OutOfLine>
        <OutOfLine heading="Their spokesperson left" speakers={@shown.stranded}>
          "They haven't been heard, and keep their place if they take their minutes back."
        </OutOfLine>
      </div>
    </div>
  </MatterPage>
}

view Proceedings(room: Room, own_ticket: Int?) {
  if room.recess is some(recess) { <div class="card"><InRecess recess={recess}/></div> }
  match room.floor {
    :speaking(podium) => <div class="card"><NowSpeaking podium={podium}/></div>
    :up_next(speaker) => <div class="card"><UpNext speaker={speaker}/></div>
    :time_is_up | :empty => {}
  }
  <Forecast room={room}/>
  if room.stage is :concluded {
    <h2>"Left unheard"</h2>
  } else {
    <hgroup>
      <h2>"Running order"</h2>
      <p>"Positions take turns. Anyone who isn't reached is carried over to the next hearing."</p>
    </hgroup>
  }
  if room.order.is_empty() {
    <p class="empty">"Nobody is waiting to speak."</p>
  } else {
    <OrderTable order={room.order} own_ticket={own_ticket}/>
  }
}

// Lists people who are unheard, but aren't in the running order.
view OutOfLine(heading: Str, speakers: List<Speaker>, children: view()) {
  if speakers.is_empty() { return }

  <hgroup><h2>{heading}</h2><p>children()</p></hgroup>
  <ul class="list out-of-line">
    for speaker in speakers {
      <li><SpeakerName speaker={speaker}/><PositionLabel position={speaker.position}/></li>
    }
  </ul>
}
