// How a resident gets on the list.
import ../../share/positions { Position }
import ../../src/matters { Notice }
import ../../src/registration
import ./layout { Field, SignInButton }

pub view RegisterCard(notice: Notice, is_signed_in: Bool) {
  <h2>"Have your say"</h2>
  <p>
    "You get {notice.details.minutes_each.with_noun("minute", "minutes")}. "
    "Speak yourself, or give your time to a spokesperson."
  </p>
  if is_signed_in {
    <form on.submit={_ = await Server.registration.register(notice.id, form)}>
      <PositionChoice/>
      <Field
        label="Home address"
        hint="Only the clerks see this."
        name="address"
        autocomplete="street-address"
        required
      />
      <button class="primary">"Register"</button>
      <small class="muted">"Your name and position will be public."</small>
    </form>
  } else {
    <SignInButton class="primary">"Sign in to register"</SignInButton>
  }
}

pub view PositionChoice() {
  <fieldset class="position-choice">
    <legend>"Position"</legend>
    for position in Position.all {
      <label class="side-{position.name}">
        <input type="radio" name="position" value={position.name} required/>
        {position.label}
      </label>
    }
  </fieldset>
}
