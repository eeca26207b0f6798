// The aside on a matter's main screen: the reader's own place, or why they have none and how to get
// one.
import ../../src/matters { Notice }
import ../../src/registration { Registration }
import ./register_form { RegisterCard }
import ./turns { Turn }
import ./your_minutes { YourMinutes }

pub view YourRegistration(
  notice: Notice,
  order: List<Turn>,
  is_signed_in: Bool,
  mine: Registration?,
  was_struck_out: Bool,
  was_removed: Bool,
) {
  is_concluded = notice.sitting.stage is :concluded

  if is_concluded and mine is none and not was_struck_out and not was_removed { return }

  <aside class="card stack">
    if mine is some(listed) {
      <YourMinutes mine={listed} order={order} is_concluded={is_concluded}/>
    } else if was_struck_out {
      <StrikeNotice/>
    } else {
      if was_removed { <RemovalNotice/> }
      if not is_concluded {
        <RegisterCard notice={notice} is_signed_in={is_signed_in}/>
      }
    }
  </aside>
}

view StrikeNotice() {
  <h2>"Your registration"</h2>
  <p class="standing alert warning">
    "It was struck out as a duplicate, so this account can't register on this matter again. "
    "If that's a mistake, see a clerk."
  </p>
}

view RemovalNotice() {
  <p class="standing alert warning">
    "A clerk removed you from this list. That's on the public record."
  </p>
}
