// The forms in which a clerk describes a matter.
import editing { Draft }
import router
import widgets/toasts
import ../../share/details { Details }
import ../../src/account
import ../../src/matters
import ./layout { Field, NarrowLayout, Shell }
import ./matter_page { MatterPage }

view NewMatterScreen() at "/new" in NarrowLayout {
  live viewer = await Server.account.viewer()
  var draft = Draft<Details>.blank()

  <title>"Post a matter"</title>
  <hgroup>
    <h1>"Post a matter"</h1>
    <p>"Its speakers' list opens at once, and lasts for as many hearings as it takes."</p>
  </hgroup>
  if @viewer?.is_clerk == true {
    <form
      class="card"
      edits={edit @draft}
      key={1}
      on.submit={
        id = await Server.matters.post(form)
        router.push("/matters/{id}/desk")
      }
    >
      <DetailsFields details={edit @draft}/>
      <footer><button class="primary">"Post"</button></footer>
    </form>
  } else {
    <p class="alert">"Only a clerk can post a matter."</p>
  }
}

view SettingsScreen(id: Int) at "/matters/{id}/settings" in Shell {
  live viewer = await Server.account.viewer()
  live notice = await Server.matters.one(id)
  live is_clerk = @viewer?.is_clerk == true
  var draft = Draft.of(@notice.details)

  <MatterPage notice={@notice} is_clerk={@is_clerk}>
    if @is_clerk {
      <form
        class="card settings"
        edits={edit @draft}
        key={id}
        on.submit={
          await Server.matters.update(id, form)
          toasts.show("Your changes are saved.", kind: :success)
        }
      >
        <DetailsFields details={edit @draft}/>
        <footer><button class="primary">"Save"</button></footer>
      </form>
    } else {
      <p class="alert">"Only a clerk can change a matter."</p>
    }
  </MatterPage>
}

view DetailsFields(edit details: Draft<Details>) {
  <Field label="Title" value={edit @details.title} required/>
  <div><label>"Summary" <textarea rows="3" value={edit @details.summary}></textarea></label></div>
  <div class="field-pair">
    <Field
      label="Minutes for each resident"
      hint="This is fixed once someone has spoken."
      type="number"
      value={edit @details.minutes_each}
      required
    />
    <Field
      label="Most donors for a spokesperson"
      hint="This limits how long one speech can be."
      type="number"
      value={edit @details.max_donors}
      required
    />
  </div>
}
