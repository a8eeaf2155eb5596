// The small views that stand for a bundle wherever it's listed.
import ../../src/bundles { Bundle }
import ./charts { Sparkline }
import ./wording

pub view BundleLink(bundle: Bundle, ...a) {
  <a href="/bundles/{bundle.number}" class="bundle-name" ...><BundleName bundle={bundle}/></a>
}

pub view BundleName(bundle: Bundle) {
  <span class="tag">"No. {bundle.number}"</span>
  " {bundle.details.label}"
}

pub fn tone_of(bundle: Bundle) -> HtmlName {
  if bundle.is_built { return "stage-built" }
  if bundle.is_green { return "stage-green" }
  "stage-{bundle.stage.name}"
}

pub view StageBadge(bundle: Bundle) {
  <span class="badge stage {tone_of(bundle)}">{wording.stage(bundle)}</span>
  if bundle.is_green and not bundle.is_built and bundle.stage is :dry {
    <span class="badge stage stage-dry">{bundle.stage.title}</span>
  }
}

// A row of a `bundle-rows` list. Its children are the buttons at its end.
pub view BundleRow(bundle: Bundle, remark: Str = "", warnings: List<Text> = [], children: view()) {
  <li>
    <div class="about">
      <BundleLink bundle={bundle}/>
      <small class="muted">"{wording.contents(bundle)} · {bundle.owner}"</small>
      if not remark.is_empty() { <small class="remark">{remark}</small> }
      for warning in warnings { <small class="status warning">{warning}</small> }
    </div>
    <Sparkline bundle={bundle}/>
    <StageBadge bundle={bundle}/>
    children()
  </li>
}
