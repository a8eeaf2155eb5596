// The form for entering a weight.
import calls { Seen }
import time { Date }
import widgets/dialog
import widgets/toasts
import ../../share/drying { Weight }
import ../../src/bundles { Bundle }
import ../../src/weighings
import ./wording

// Unless it `asks_day`, the weighing is today's.
pub view WeighingForm(bundle: Bundle, today: Date, asks_day: Bool = false) {
  // allow(unchecked-edit): It only adds a weighing, and suggests today's date.
  <form
    class="weighing-form"
    key={bundle.number}
    on.submit={if await save(bundle, today, form) { form.reset() }}
  >
    if asks_day {
      <fieldset name="day">
        <input type="date" name="day" aria-label="Day weighed" value="{today}" required/>
      </fieldset>
    } else {
      <input type="hidden" name="day" value="{today}"/>
    }
    <fieldset name="grams">
      <div class="input">
        <input
          name="grams"
          aria-label="Weight of No. {bundle.number}"
          placeholder="Weight"
          inputmode="decimal"
          autocomplete="off"
          required
        />
        <span>"g"</span>
      </div>
    </fieldset>
    <button class="primary" aria-label="Save weight of No. {bundle.number}">"Save"</button>
  </form>
}

// Returns false if they would rather look at the scale again.
fn save(bundle: Bundle, today: Date, day: Date, grams: Weight) -> Bool {
  if not await confirm_if_surprising(bundle, day, grams) { return false }

  // allow(unchecked-edit): If a refresh brings a new day, the suggested date follows it.
  await Server.weighings.add(bundle.number, day, grams, Seen.of(today))
  toasts.show("Saved {wording.grams(grams)} for {wording.bundle_name(bundle)}.", kind: :success)
  true
}

// Whatever saves a weight calls this first, and goes ahead only if it returns true.
pub fn confirm_if_surprising(bundle: Bundle, day: Date, grams: Weight) -> Bool {
  last = bundle.weighings.last_where(it => it.day < day) else return true
  if not is_surprising(last.grams, grams) { return true }
  question = "Is {wording.grams(grams)} right?"
  reason =
    "No. {bundle.number} weighed {wording.grams(last.grams)} on {wording.short_date(last.day)}."
  await dialog.confirm(question, reason, accept: "Yes, save it", decline: "Let me check")
}

// Wood seldom gains a tenth or loses a third between weighings, but a slipped digit does.
fn is_surprising(before: Weight, after: Weight) -> Bool {
  after.units * 10 > before.units * 11 or after.units * 3 < before.units * 2
}

expect not is_surprising(900.0, 990.0) and is_surprising(900.0, 990.1)
expect not is_surprising(900.0, 600.0) and is_surprising(900.0, 599.9)
