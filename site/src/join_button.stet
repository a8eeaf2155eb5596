// The button that records a joining, and the question that it asks first.
import calls { Seen }
import icons { Icon }
import widgets/dialog
import ../../share/allotting { Lot, Share }
import ../../src/chairs { Chair }
import ../../src/joining { Proposal, Warnings }
import ./tag_notice_list
import ./wording

fn proposal_for(chair: Chair) -> Proposal {
  lots = chair.bundles.map(it => Lot {
    number: it.number,
    part: it.details.part,
    pieces: it.details.pieces,
  })

  Proposal {
    id: chair.id,
    details: chair.details,
    shares: allotting.allot(chair.details.list, lots),
  }
}

// The chair and its warnings when the question was asked. It doesn't follow later changes.
data JoiningQuestion { chair: Chair, warnings: List<Warnings> }

pub view JoinButton(chair: Chair, warnings: List<Warnings>) {
  var question: JoiningQuestion? = none

  action join(asked: Proposal) {
    skip if running

    @question = none

    // allow(unchecked-edit): This is what the question said, even if the chair has been drawn again.
    tags = await Server.joining.join(Seen.of(asked))
    if not tags.is_empty() { tag_notice_list.focus() }
  }

  if chair.may_change and chair.status is :ready {
    <button
      class="primary"
      disabled={join.running}
      on.click={@question = JoiningQuestion { chair, warnings }}
    >
      <Icon name={icons.hammer}/>"Mark as joined"
    </button>
  }
  if @question is some(question) {
    <JoinDialog question={question} on.accept={join(value)} on.close={@question = none}/>
  }
}

// An item in one of the question's lists: a bundle's tag, with the words on either side of it.
data Item { before: Text = "", key number: Int, after: Text = "" }

data Lists {
  built: List<Item> = [],
  released: List<Item> = [],
  spare: List<Item> = [],
  warnings: List<Item> = [],
}

fn lists_for(question: JoiningQuestion, shares: [Share]) -> Lists {
  var lists = Lists {}
  for i, share in shares {
    bundle = question.chair.bundles[i]
    named = Item { number: bundle.number, after: " {bundle.details.label}" }
    if share.is_whole() {
      lists.built.push(named)
    } else if share.is_released() {
      lists.released.push(named)
    } else {
      lists.built.push(Item {
        ..named,
        before: "{share.used} of the {share.lot.pieces} pieces of ",
      })

      lists.spare.push(Item { before: "{wording.left_over(share)} from ", number: bundle.number })
    }

    its = wording.warnings(bundle, question.warnings)
    if not its.is_empty() {
      lists.warnings.push(Item { ..named, after: "{named.after}: {its.join(". ")}." })
    }
  }

  lists
}

view JoinDialog(question: JoiningQuestion, on.accept: Proposal, on.close) {
  live proposal = proposal_for(question.chair)
  live lists = lists_for(question, @proposal.shares)
  title = "Have you joined {question.chair.details.name}?"

  <dialog.AlertDialog aria-label={title} class="joining" on.close={on.close()}>
    // With the focus on a button, a long question would open at its end.
    <h2 tabindex="-1" autofocus>{title}</h2>
    <p>"What's built in stays in for good. It can't be undone."</p>
    <ItemList title="Built in" items={@lists.built}/>
    <ItemList title="Released" items={@lists.released}/>
    <ItemList title="Spare" items={@lists.spare}/>
    <ItemList title="Warnings" items={@lists.warnings} class="warnings"/>
    <footer>
      <button type="button" on.click={on.close()}>"Cancel"</button>
      <button type="button" class="primary" on.click={on.accept(@proposal)}>
        "Yes, it's joined"
      </button>
    </footer>
  </dialog.AlertDialog>
}

view ItemList(title: Str, items: List<Item>, ...section) {
  if not items.is_empty() {
    <section ...>
      <h3>{title}</h3>
      <ul>
        for item in items {
          <li>{item.before} <span class="tag">"No. {item.number}"</span> {item.after}</li>
        }
      </ul>
    </section>
  }
}
