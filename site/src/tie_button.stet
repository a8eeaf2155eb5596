// The button that ties a bundle into another, the list to pick that from, and the question it asks.
import calls { Seen }
import icons { Icon }
import router
import text_search
import widgets/combobox
import widgets/dialog
import ../../src/bundles { Bundle }
import ../../src/tying { Choice, TyingQuestion }

pub view TieButton(bundle: Bundle, choices: List<Choice>) {
  var is_picking = false

  fn tie(into: Int) {
    @is_picking = false
    asked = await Server.tying.propose(bundle.number, into)
    question = "Tie No. {bundle.number} into No. {into}?"
    if await dialog.confirm(question, outcome(asked), accept: "Tie it in", is_destructive: true) {
      // allow(unchecked-edit): This is what the question said, even if the screen has been drawn again.
      await Server.tying.tie(Seen.of(asked.tying))
      router.replace("/bundles/{into}")
    }
  }

  if bundle.may_change and bundle.chair is none {
    <div class="row">
      <button disabled={choices.is_empty()} on.click={@is_picking = true}>
        <Icon name={icons.merge}/>"Tie into another bundle"
      </button>
      if choices.is_empty() {
        <small class="muted">
          "There's no bundle to tie it into. It would need the same owner, part and wood."
        </small>
      }
    </div>
  }
  if @is_picking {
    <Picker choices={choices} on.pick={await tie(value)} on.close={@is_picking = false}/>
  }
}

// Each tag begins a line, so that none is broken from its number.
fn outcome(question: TyingQuestion) -> Text {
  asked = question.tying
  total = Int(asked.kept.pieces) + asked.emptied.pieces
  with_it = match asked.weighings.size {
    0 => ""
    1 => ", and 1 weighing goes with it"
    else => ", and {asked.weighings.size.with_commas()} weighings go with it"
  }

  var lines: List<Text> = [
    "No. {asked.kept.number} will have {total} pieces.",
    "No. {asked.emptied.number} goes{with_it}.",
  ]
  if question.is_kept_dry {
    lines.push(
      "No. {asked.kept.number} will still be called dry, though the new pieces weren't weighed with it."
    )
  }

  lines.join("\n")
}

view Picker(choices: List<Choice>, on.pick: Int, on.close) {
  var search = ""
  live matches = choices.filter(it => text_search.contains("No. {it.number} {it.label}", @search))

  <dialog.Dialog aria-label="Tie into another bundle" class="picker" on.close={on.close()}>
    <h2>"Tie it into which bundle?"</h2>
    <combobox.Combobox
      aria-label="Number or label"
      placeholder="Number or label"
      mode={:always_open}
      text={@search}
      options={@matches}
      no_options="None of them matches."
      on.input={@search = value}
      on.pick={on.pick(value.number)}
    >
      view row(choice) {
        <div>
          <span class="tag">"No. {choice.number}"</span>
          " {choice.label} "
          <small class="muted">
            "{choice.pieces.with_noun("piece", "pieces")}"
            if choice.chair is some(name) { " · claimed for {name}" }
          </small>
        </div>
      }
    </combobox.Combobox>
    <footer><button type="button" on.click={on.close()}>"Cancel"</button></footer>
  </dialog.Dialog>
}
