// The forms that describe a chair.
import editing { Draft }
import icons { Icon }
import router
import widgets/dialog
import ../../share/cutting { Count, CuttingList, Line, Moisture }
import ../../share/parts { Part }
import ../../src/chairs { Chair, Details }
import ./layout { Field }

pub view NewChairButton() {
  var is_open = false

  <button class="primary" on.click={@is_open = true}>
    <Icon name={icons.plus}/>"Start a chair"
  </button>
  if @is_open { <NewChairDialog on.close={@is_open = false}/> }
}

const ladderback = CuttingList {
  rungs: Line { count: 12 },
  legs: Line { count: 4, moisture: :green },
  slats: Line { count: 3 },
}

view NewChairDialog(on.close) {
  var draft = Draft<Details>.blank().preset((edit new) => new.list.set(ladderback))

  <dialog.Dialog aria-label="New chair" on.close={on.close()}>
    <form
      edits={edit @draft}
      key={1}
      on.submit={
        id = await Server.chairs.add(form)
        form.reset()
        router.push("/chairs/{id}")
      }
    >
      <h2>"New chair"</h2>
      <ChairFields chair={edit @draft}/>
      <footer>
        <button type="button" on.click={on.close()}>"Cancel"</button>
        <button class="primary">"Start it"</button>
      </footer>
    </form>
  </dialog.Dialog>
}

pub view EditChairDialog(chair: Chair, on.close) {
  var draft = Draft.of(chair.details)

  <dialog.Dialog aria-label="Edit the chair" on.close={on.close()}>
    <form
      edits={edit @draft}
      key={chair.id}
      on.submit={
        await Server.chairs.update(chair.id, form)
        on.close()
      }
    >
      <h2>"Edit the chair"</h2>
      <ChairFields chair={edit @draft}/>
      <footer>
        <button type="button" on.click={on.close()}>"Cancel"</button>
        <button class="primary">"Save changes"</button>
      </footer>
    </form>
  </dialog.Dialog>
}

view ChairFields(edit chair: Draft<Details>) {
  <Field label="Name" value={edit @chair.name} placeholder="Kitchen ladderback" required autofocus/>
  <fieldset class="lines">
    <legend>"Cutting list"</legend>
    <div class="line">
      <span class="part">"Rungs"</span>
      <CountField part={:rungs} count={edit @chair.list.rungs.count}/>
      <span class="muted">"Always dry"</span>
    </div>
    <OptionalLine part={:legs} line={edit @chair.list.legs}/>
    <OptionalLine part={:slats} line={edit @chair.list.slats}/>
    <OptionalLine part={:spindles} line={edit @chair.list.spindles}/>
    <OptionalLine part={:arms} line={edit @chair.list.arms}/>
    <OptionalLine part={:seat} line={edit @chair.list.seat}/>
    <small class="muted">"With no count, all that's claimed for a part is built in."</small>
  </fieldset>
}

view OptionalLine(part: Part, edit line: Draft<Line?>) {
  <div class="line">
    <label class="part"><input type="checkbox" checked={edit @line}/>{part.title}</label>
    if @line.is_on() {
      <CountField part={part} count={edit @line.count}/>
      <select aria-label="{part.title}, dry or green" value={edit @line.moisture}>
        for moisture in Moisture.all { <option value={moisture.name}>{moisture.title}</option> }
      </select>
    }
  </div>
}

view CountField(part: Part, edit count: Draft<Count?>) {
  <input
    aria-label="Count of {part.plural}"
    value={edit @count}
    placeholder="No count"
    inputmode="numeric"
  />
}
