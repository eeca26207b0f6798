// A screen for the projector in the chamber, which can be read from the back row.
import ../../share/stages { Stage }
import ../../src/board
import ../../src/matters
import ./clock { ClockWarning }
import ./labels { HearingFacts, InRecess, OutlookLabel, PositionLabel }
import ./layout { Layout }
import ./podium_card { NowSpeaking, UpNext }
import ./turns { Turn }

const turns_shown = 5

view DisplayScreen(id: Int) at "/matters/{id}/display" in Layout {
  live notice = await Server.matters.one(id)
  live shown = await Server.board.show(id)
  live stage = @notice.sitting.stage
  live recesses = @notice.recesses
  live order = turns.of(@shown, @stage, @recesses, clock.now)

  <title>{@notice.details.title}</title>
  <main class="display dark">
    <div class="stack display-title">
      <h1 class.long={@notice.details.title.char_count() > 36}>
        <a href="/matters/{id}">{@notice.details.title}</a>
      </h1>
      <HearingFacts notice={@notice}/>
      <ClockWarning/>
    </div>
    if @recesses.current is some(recess) {
      <div class="stack">
        <InRecess recess={recess}/>
        if @shown.podium is some(podium) { <NowSpeaking podium={podium} is_brief/> }
      </div>
    } else if @shown.podium is some(podium) {
      <NowSpeaking podium={podium} is_brief/>
    } else if turns.next_to_call(@shown, @stage, @recesses, clock.now) is some(speaker) {
      <UpNext speaker={speaker} is_brief/>
    } else {
      <p class="interval">{interval_message(@stage, has_speakers: not @order.is_empty())}</p>
    }
    if not @order.is_empty() and @stage is not :concluded { <ComingUp order={@order}/> }
  </main>
}

table interval_message(stage: Stage, has_speakers: Bool) -> Str {
  :unscheduled   | _     => "The next hearing will be announced."
  :scheduled(_)  | _     => "The hearing hasn't opened yet."
  :in_session(_) | true  => "Time is up."
  :in_session(_) | false => "Nobody is waiting to speak."
  :concluded     | _     => "This matter has been concluded."
}

view ComingUp(order: List<Turn>) {
  <div class="coming-up">
    <p class="caption">"Please be ready"</p>
    <ol>
      for turn in order if turn.number <= turns_shown key turn.speaker.ticket {
        <li>
          <strong>{turn.speaker.name}</strong>
          <time>{turn.time()}</time>
          <PositionLabel position={turn.speaker.position}/>
          if turn.slot is some(slot) and slot.outlook is not :likely {
            <OutlookLabel outlook={slot.outlook}/>
          }
        </li>
      }
    </ol>
    if order.size > turns_shown { <p class="muted">"and {order.size - turns_shown} more"</p> }
  </div>
}
