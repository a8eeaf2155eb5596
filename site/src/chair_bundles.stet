// What a chair needs, the bundles that it has, and those that could be claimed for it.
import ../../src/bundles { Bundle }
import ../../src/chairs { Chair }
import ../../src/claims
import ../../src/joining { Warnings }
import ./bundle_parts { BundleRow }
import ./wording

pub view Tallies(chair: Chair) {
  <section class="panel cutting-list">
    <h2>"Cutting list"</h2>
    <dl class="stats">
      for tally in chair.needed {
        <div>
          <dt>{tally.part.title}</dt>
          <dd class.warning={tally.is_short()}>
            match tally.line.count {
              some(count) => "{tally.pieces} of {count}"
              none => "{tally.pieces.with_noun("piece", "pieces")}"
            }
          </dd>
          <dd>"Listed as {tally.line.moisture.name}"</dd>
        </div>
      }
    </dl>
  </section>
}

pub view ClaimedBundles(chair: Chair, warnings: List<Warnings>) {
  <section class="panel claimed">
    <h2>"Its bundles"</h2>
    if chair.bundles.is_empty() {
      <p class="empty">"No bundles have been claimed for it yet."</p>
    }
    <ul class="bundle-rows">
      for bundle in chair.bundles {
        <BundleRow
          bundle={bundle}
          remark={wording.verdict(bundle)}
          warnings={wording.warnings(bundle, warnings)}
        >
          if bundle.may_change {
            <button
              class="ghost small"
              aria-label="Release No. {bundle.number}"
              on.click={await Server.claims.release(chair.id, bundle.number)}
            >
              "Release"
            </button>
          }
        </BundleRow>
      }
    </ul>
  </section>
}

pub view FreeBundles(chair: Chair, free: List<Bundle>) {
  live likeliest_first =
    free.sorted_by(it => (it.owner != chair.owner, not chair.missing.has(it.details.part)))

  <section class="panel free">
    <h2>"Free to claim"</h2>
    if free.is_empty() {
      <p class="empty">"You have no unclaimed bundles on the rack."</p>
    }
    <ul class="bundle-rows">
      for bundle in @likeliest_first {
        <BundleRow bundle={bundle}>
          <button
            class="small"
            aria-label="Claim No. {bundle.number}"
            on.click={await Server.claims.add(chair.id, bundle.number)}
          >
            "Claim"
          </button>
        </BundleRow>
      }
    </ul>
  </section>
}
