// How weights, days and verdicts are put into words.
import locale
import time { Date }
import ../../share/allotting { Share }
import ../../share/drying { Grams }
import ../../src/bundles { Bundle }
import ../../src/joining { Warnings }

pub fn grams(amount: Grams) -> Text { "{amount.text().without_trailing_zeros().with_commas()} g" }

pub fn change(amount: Grams) -> Text {
  if amount == 0.0 { return "no change" }
  "{if amount < 0.0 { "−" } else { "+" }}{grams(amount.abs())}"
}

expect grams(1250.0) == "1,250 g" and grams(0.5) == "0.5 g" and grams(0.0) == "0 g"
expect change(-12.5) == "−12.5 g" and change(3.0) == "+3 g" and change(0.0) == "no change"

pub fn short_date(day: Date) -> Text { locale.date(day, :month_and_day) }

pub fn bundle_name(bundle: Bundle) -> Text { "No. {bundle.number} {bundle.details.label}" }

pub fn contents(bundle: Bundle) -> Text {
  details = bundle.details
  pieces = match bundle.spares {
    some(spares) => "{details.pieces} of {Int(details.pieces) + spares.pieces} pieces built in"
    none => details.pieces.with_noun("piece", "pieces")
  }

  "{details.wood} {details.part.name} · {pieces}"
}

pub fn left_over(share: Share) -> Text { share.lot.part.counted(share.left_over()) }

pub fn stage(bundle: Bundle) -> Text {
  if bundle.is_built {
    if bundle.stage is :dry { "Built in" } else { "Built in green" }
  } else {
    if bundle.is_green { "Goes in green" } else { bundle.stage.title }
  }
}

// Why a bundle is dry, or isn't.
pub fn verdict(bundle: Bundle) -> Text {
  if bundle.is_green and bundle.stage is not :dry {
    return if bundle.is_built { "It didn't have to dry first." } else { "It needs no weighing." }
  }

  spread = drying.spread(bundle.weighings)
    else return "It has {bundle.weighings.size} of the three weighings that it takes to tell."

  side = if bundle.stage is :dry { "within" } else { "over" }
  "Its last three weighings are {grams(spread)} apart, {side} the {grams(bundle.tolerance)} tolerance."
}

// One bundle's warnings, out of its chair's.
pub fn warnings(bundle: Bundle, all: [Warnings]) -> List<Text> {
  its = all.first_where(it => it.number == bundle.number) else return []
  var texts = List<Text>()
  if its.is_altered { texts.push("Log altered") }
  if its.days_unweighed is some(days) { texts.push("Last weighed {days} days ago") }
  if its.pieces_added_on is some(day) {
    texts.push("Pieces added on {short_date(day)}, so weigh it again")
  }

  if its.is_losing_weight { texts.push("Still losing weight") }
  texts
}
