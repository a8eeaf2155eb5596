// The button that records a joining, and the question that it asks first.
import calls { Seen }
import icons { Icon }
import locale
import widgets/dialog
import widgets/toasts
import ../../share/allotting { Lot, Share }
import ../../src/chairs { Chair }
import ../../src/joining { Proposal, Warnings }
import ./wording

fn proposal_for(chair: Chair) -> Proposal {
  lots = chair.bundles.map(it => Lot {
    number: it.number,
    part: it.details.part,
    pieces: it.details.pieces,
  })

  Proposal {
    id: chair.id,
    details: chair.details,
    shares: allotting.allot(chair.details.list, lots),
  }
}

fn joining_detail(chair: Chair, shares: [Share], warnings: [Warnings]) -> Text {
  var built = List<Text>(), released = List<Text>(), spare = List<Text>(), doubts = List<Text>()
  for i, share in shares {
    name = wording.bundle_name(chair.bundles[i])
    if share.is_whole() {
      built.push(name)
    } else if share.is_released() {
      released.push(name)
    } else {
      built.push("{share.used} of the {share.lot.pieces} pieces of {name}")
      spare.push(left_over(share))
    }

    its = wording.warnings(chair.bundles[i], warnings)
    if not its.is_empty() { doubts.push("{name}: {its.join(". ")}.") }
  }

  var lines: List<Text> = ["This builds in {locale.list(built)} for good. It can't be undone."]
  if not released.is_empty() { lines.push("{locale.list(released)} will be released.") }
  if not spare.is_empty() { lines.push("{locale.list(spare)} will be spare.") }
  (lines + doubts).join("\n\n")
}

fn left_over(share: Share) -> Text {
  "{share.lot.part.counted(share.left_over())} from No. {share.lot.number}"
}

pub view JoinButton(chair: Chair, warnings: List<Warnings>) {
  fn join() {
    asked = proposal_for(chair)
    if not await dialog.confirm(
      "Have you joined {chair.details.name}?",
      joining_detail(chair, asked.shares, warnings),
      accept: "Yes, it's joined",
    ) {
      return
    }

    // allow(unchecked-edit): This is what the question said, even if the chair has been drawn again.
    tags = await Server.joining.join(Seen.of(asked))
    if not tags.is_empty() {
      orders = tags.map(it => "Write No. {it.number} on a new tag for the {left_over(it.share)}.")
      toasts.show(orders.join(" "), kind: :success, duration: 0s)
    }
  }

  if chair.may_change and chair.status is :ready {
    <button class="primary" on.click={await join()}>
      <Icon name={icons.hammer}/>"Mark as joined"
    </button>
  }
}
