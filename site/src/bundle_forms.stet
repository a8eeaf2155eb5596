// The forms that describe a bundle.
import editing { Draft }
import icons { Icon }
import router
import widgets/dialog
import widgets/toasts
import ../../share/parts { Part }
import ../../src/bundles { Bundle, Details }
import ./layout { Field }

pub view NewBundleButton() {
  var is_open = false

  <button class="primary" on.click={@is_open = true}>
    <Icon name={icons.tag}/>"Label a bundle"
  </button>
  if @is_open { <NewBundleDialog on.close={@is_open = false}/> }
}

view NewBundleDialog(on.close) {
  var draft = Draft<Details>.blank()

  <dialog.Dialog aria-label="New bundle" on.close={on.close()}>
    <form
      edits={edit @draft}
      key={1}
      on.submit={
        number = await Server.bundles.add(form)
        form.reset()
        toasts.show("Write No. {number} on its tag.", kind: :success)
        router.push("/bundles/{number}")
      }
    >
      <h2>"New bundle"</h2>
      <BundleFields bundle={edit @draft}/>
      <footer>
        <button type="button" on.click={on.close()}>"Cancel"</button>
        <button class="primary">"Put it on the rack"</button>
      </footer>
    </form>
  </dialog.Dialog>
}

pub view EditBundleDialog(bundle: Bundle, on.close) {
  var draft = Draft.of(bundle.details)

  <dialog.Dialog aria-label="Edit the tag" on.close={on.close()}>
    <form
      edits={edit @draft}
      key={bundle.number}
      on.submit={
        await Server.bundles.update(bundle.number, form)
        on.close()
      }
    >
      <h2>"Edit No. {bundle.number}"</h2>
      <BundleFields bundle={edit @draft}/>
      <footer>
        <button type="button" on.click={on.close()}>"Cancel"</button>
        <button class="primary">"Save changes"</button>
      </footer>
    </form>
  </dialog.Dialog>
}

const usual_woods: List<Text> = ["Ash", "Beech", "Cherry", "Hickory", "Oak", "Sweet chestnut"]

view BundleFields(edit bundle: Draft<Details>) {
  <Field label="Label" value={edit @bundle.label} placeholder="Side rungs" required autofocus/>
  <div class="field-row">
    <div>
      <label>
        "Part"
        <select value={edit @bundle.part}>
          for part in Part.all { <option value={part.name}>{part.title}</option> }
        </select>
      </label>
    </div>
    <Field label="Wood" value={edit @bundle.wood} list="woods" required/>
    <Field label="Pieces" value={edit @bundle.pieces} inputmode="numeric" required/>
  </div>
  <datalist id="woods">
    for wood in usual_woods { <option value={wood}></option> }
  </datalist>
  <div>
    <label>
      "Note"
      <textarea
        value={edit @bundle.note}
        placeholder="Where it's drying, or which log it came from"
      ></textarea>
    </label>
  </div>
}
