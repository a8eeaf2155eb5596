// The forms that describe a chair.
import editing { Draft }
import icons { Icon }
import router
import widgets/dialog
import ../../share/parts { Part }
import ../../src/chairs { Chair, Details }
import ./layout { Field }

pub view NewChairButton() {
  var is_open = false

  <button class="primary" on.click={@is_open = true}>
    <Icon name={icons.plus}/>"Start a chair"
  </button>
  if @is_open { <NewChairDialog on.close={@is_open = false}/> }
}

view NewChairDialog(on.close) {
  var draft = Draft<Details>.blank()

  <dialog.Dialog aria-label="New chair" on.close={on.close()}>
    <form
      edits={edit @draft}
      key={1}
      on.submit={
        id = await Server.chairs.add(form)
        form.reset()
        router.push("/chairs/{id}")
      }
    >
      <h2>"New chair"</h2>
      <ChairFields chair={edit @draft}/>
      <footer>
        <button type="button" on.click={on.close()}>"Cancel"</button>
        <button class="primary">"Start it"</button>
      </footer>
    </form>
  </dialog.Dialog>
}

pub view EditChairDialog(chair: Chair, on.close) {
  var draft = Draft.of(chair.details)

  <dialog.Dialog aria-label="Edit the chair" on.close={on.close()}>
    <form
      edits={edit @draft}
      key={chair.id}
      on.submit={
        await Server.chairs.update(chair.id, form)
        on.close()
      }
    >
      <h2>"Edit the chair"</h2>
      <ChairFields chair={edit @draft}/>
      <footer>
        <button type="button" on.click={on.close()}>"Cancel"</button>
        <button class="primary">"Save changes"</button>
      </footer>
    </form>
  </dialog.Dialog>
}

view ChairFields(edit chair: Draft<Details>) {
  <Field label="Name" value={edit @chair.name} placeholder="Kitchen ladderback" required autofocus/>
  <fieldset>
    <legend>"Parts to dry, besides the rungs"</legend>
    <div class="row part-choices">
      for part in Part.all if part is not :rungs {
        <label>
          <input type="checkbox" value={part.name} checked={edit @chair.parts}/>{part.title}
        </label>
      }
    </div>
    <small class="muted">"Leave out legs if you fit the rungs into them green."</small>
  </fieldset>
}
