// Who has the floor, and how long they have left.
import ../../src/board { Podium, Speaker }
import ./clock
import ./labels { PositionLabel, SpeakerName, minutes_and_seconds }
import ./turns

const warning_time = 30s

// The room display draws the name in its own way.
pub view NowSpeaking(podium: Podium, name: view(Speaker) = SpeakerName) {
  live left = turns.time_left(podium, clock.now)
  live allowed = podium.speaker.minutes * 60

  <div class="floor side-{podium.speaker.position.name}">
    <Introduction caption="Now speaking" speaker={podium.speaker}>
      name(podium.speaker)
    </Introduction>
    <div class="clock">
      <p
        role="timer"
        class="countdown"
        class.warning={0s <= @left <= warning_time}
        class.danger={@left < 0s}
      >
        {minutes_and_seconds(@left.abs().round_up(1s))}
        <small>
          if @left < 0s { " over" } else { " left" }
        </small>
      </p>
      if podium.timer.is_paused { <span class="badge warning">"Clock paused"</span> }
    </div>
    <progress aria-label="Time used" max={@allowed} value={@allowed - @left.seconds()}></progress>
  </div>
}

pub view UpNext(speaker: Speaker, name: view(Speaker) = SpeakerName) {
  <div class="floor">
    <Introduction caption="Up next" speaker={speaker}>name(speaker)</Introduction>
  </div>
}

view Introduction(caption: Str, speaker: Speaker, children: view()) {
  <div class="introduction">
    <p class="caption">{caption}</p>
    children()
    <p>
      <PositionLabel position={speaker.position}/>
      " · {speaker.minutes.with_noun("minute", "minutes")}"
    </p>
  </div>
}
