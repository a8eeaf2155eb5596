// The small views that stand for a bundle wherever it's listed.
import ../../src/bundles { Bundle }
import ./charts { Sparkline }
import ./wording

pub view BundleLink(bundle: Bundle, ...a) {
  <a href="/bundles/{bundle.number}" class="bundle-name" ...><BundleName bundle={bundle}/></a>
}

pub view BundleName(bundle: Bundle) {
  <span class="tag">"No. {bundle.number}"</span>
  " {bundle.details.label}"
}

pub view StageBadge(bundle: Bundle) {
  <span class="badge stage stage-{bundle.stage.name}" class.stage-built={bundle.is_built}>
    {wording.stage(bundle)}
  </span>
}

// A row of a `bundle-rows` list. Its children are the buttons at its end.
pub view BundleRow(bundle: Bundle, remark: Str = "", warnings: List<Text> = [], children: view()) {
  <li>
    <div class="about">
      <BundleLink bundle={bundle}/>
      <small class="muted">"{wording.contents(bundle)} · {bundle.owner}"</small>
      if not remark.is_empty() { <small class="remark">{remark}</small> }
      for warning in warnings { <small class="status warning">{warning}</small> }
    </div>
    <Sparkline bundle={bundle}/>
    <StageBadge bundle={bundle}/>
    children()
  </li>
}
