// The forms in which a clerk describes a matter.
import editing { Draft }
import router
import ../../share/details { Details }
import ../../src/account
import ../../src/matters
import ./layout { Field, NarrowLayout }

view NewMatterScreen() at "/new" in NarrowLayout {
  live viewer = await Server.account.viewer()
  var draft = Draft<Details>.blank()

  <title>"Post a matter"</title>
  <hgroup>
    <h1>"Post a matter"</h1>
    <p>"Its speakers' list opens at once, and lasts for as many hearings as it takes."</p>
  </hgroup>
  if @viewer?.is_clerk == true {
    <form
      class="card"
      edits={edit @draft}
      key={1}
      on.submit={
        id = await Server.matters.post(form)
        router.push("/matters/{id}/desk")
      }
    >
      <DetailsFields details={edit @draft}/>
      <footer><button class="primary">"Post"</button></footer>
    </form>
  } else {
    <p class="alert">"Only a clerk can post a matter."</p>
  }
}

view DetailsFields(edit details: Draft<Details>) {
  <Field label="Title" value={edit @details.title} required/>
  <div><label>"Summary" <textarea rows="3" value={edit @details.summary}></textarea></label></div>
  <div class="field-pair">
    <Field
      label="Minutes for each resident"
      hint="This is fixed once someone has spoken."
      type="number"
      value={edit @details.minutes_each}
      required
    />
    <Field
      label="Most donors for a spokesperson"
      hint="This limits how long one speech can be."
      type="number"
      value={edit @details.max_donors}
      required
    />
  </div>
}
