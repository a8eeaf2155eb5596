// The button that records a joining, and the question that it asks first.
import calls
import icons { Icon }
import locale
import widgets/dialog
import ../../share/allotting { Lot }
import ../../src/chairs { Chair }
import ../../src/joining { Proposal, Warnings }
import ./wording

fn proposal_for(chair: Chair) -> Proposal {
  lots = chair.bundles.map(it => Lot {
    number: it.number,
    part: it.details.part,
    pieces: it.details.pieces,
  })

  Proposal {
    id: chair.id,
    details: chair.details,
    shares: allotting.allot(chair.details.list, lots),
  }
}

fn joining_detail(chair: Chair, warnings: [Warnings]) -> Text {
  var detail = "This builds in {locale.list(chair.bundles.map(wording.bundle_name))} for good. It can't be undone."
  for bundle in chair.bundles {
    its = wording.warnings(bundle, warnings)
    if not its.is_empty() {
      detail.add("\n\n{wording.bundle_name(bundle)}: {its.join(". ")}.")
    }
  }

  detail
}

pub view JoinButton(chair: Chair, warnings: List<Warnings>) {
  live decision = calls.deciding_on(proposal_for(chair))

  fn join() {
    if await dialog.confirm(
      "Have you joined {chair.details.name}?",
      joining_detail(chair, warnings),
      accept: "Yes, it's joined",
    ) {
      _ = await Server.joining.join(@decision.seen)
    }
  }

  if chair.may_change and chair.status is :ready {
    <button class="primary" on.click={await join()}>
      <Icon name={icons.hammer}/>"Mark as joined"
    </button>
  }
}
