// A screen for the projector in the chamber, which can be read from the back row.
import locale
import ../../share/stages { Stage }
import ../../src/board { Speaker }
import ../../src/matters
import ./clock { ClockWarning }
import ./labels { HearingFacts, InRecess, OutlookLabel, PositionLabel, SpeakerNotes }
import ./layout { Layout }
import ./podium_card { NowSpeaking, UpNext }
import ./room { Room }
import ./turns { Turn }

const turns_shown = 5

// These count characters. A longer title or name is drawn smaller, by style.css, and donors whose
// names would take more, which is about two lines, are counted instead.
const longest_full_size_title = 36
const longest_full_size_name = 24
const longest_donor_list = 80

view DisplayScreen(id: Int) at "/matters/{id}/display" in Layout {
  live notice = await Server.matters.one(id)
  live shown = await Server.board.show(id)
  live room = Room(@notice, @shown, clock.now)

  <title>{@notice.details.title}</title>
  <main class="display dark">
    <div class="stack display-title">
      <h1 class.long={@notice.details.title.char_count() > longest_full_size_title}>
        <a href="/matters/{id}">{@notice.details.title}</a>
      </h1>
      <HearingFacts notice={@notice}/>
      <ClockWarning/>
    </div>
    <div class="stack">
      if @room.recess is some(recess) { <InRecess recess={recess}/> }
      match @room.floor {
        :speaking(podium) => <NowSpeaking podium={podium} name={FittedName}/>
        :up_next(speaker) => <UpNext speaker={speaker} name={FittedName}/>
        :time_is_up => <p class="interval">"Time is up."</p>
        :empty => if @room.recess is none { <p class="interval">{why_empty(@room.stage)}</p> }
      }
    </div>
    if not @room.order.is_empty() and @room.stage is not :concluded {
      <ComingUp order={@room.order}/>
    }
  </main>
}

view FittedName(speaker: Speaker) {
  <div class="speaker">
    <strong class.long={speaker.name.char_count() > longest_full_size_name}>{speaker.name}</strong>
    <SpeakerNotes speaker={speaker} donors={named_or_counted(speaker.donors)}/>
  </div>
}

fn named_or_counted(donors: [Text]) -> Text {
  names = locale.list(donors)
  if names.char_count() <= longest_donor_list { return names }
  donors.size.with_noun("resident", "residents")
}

table why_empty(stage: Stage) -> Str {
  :unscheduled   => "The next hearing will be announced."
  :scheduled(_)  => "The hearing hasn't opened yet."
  :in_session(_) => "Nobody is waiting to speak."
  :concluded     => "This matter has been concluded."
}

view ComingUp(order: List<Turn>) {
  <div class="coming-up">
    <p class="caption">"Please be ready"</p>
    <ol>
      for turn in order if turn.number <= turns_shown key turn.speaker.ticket {
        <li>
          <strong>{turn.speaker.name}</strong>
          <time>{turn.time()}</time>
          <PositionLabel position={turn.speaker.position}/>
          if turn.slot is some(slot) and slot.outlook is not :likely {
            <OutlookLabel outlook={slot.outlook}/>
          }
        </li>
      }
    </ol>
    if order.size > turns_shown { <p class="muted">"and {order.size - turns_shown} more"</p> }
  </div>
}
