// The small views that stand for a bundle wherever it's listed.
import ../../src/bundles { Bundle }
import ./charts { Sparkline }
import ./wording

pub view BundleLink(bundle: Bundle, ...a) {
  <a href="/bundles/{bundle.number}" class="bundle-name" ...><BundleName bundle={bundle}/></a>
}

pub view BundleName(bundle: Bundle) {
  <span class="tag">"No. {bundle.number}"</span>
  " {bundle.details.label}"
}

pub fn tone_of(bundle: Bundle) -> HtmlName {
  if bundle.is_built { return "stage-built" }
  if bundle.is_green { return "stage-green" }
  "stage-{bundle.stage.name}"
}

pub view StageBadge(bundle: Bundle) {
  <span class="badge stage {tone_of(bundle)}">{wording.stage(bundle)}</span>
  if bundle.is_green and not bundle.is_built and bundle.stage is :dry {
    <span class="badge stage stage-dry">{bundle.stage.title}</span>
  }
}

// Names the bundle that this one was left over from, and the one that was left over from it.
pub view Kin(bundle: Bundle) {
  if bundle.spare_of is some(first) {
    " · spares from " <a href="/bundles/{first}">"No. {first}"</a>
  }
  if bundle.spares is some(spares) {
    " · {spares.pieces} spare in " <a href="/bundles/{spares.number}">"No. {spares.number}"</a>
  }
}

// A row of a `bundle-rows` list. Its children are the buttons at its end.
pub view BundleRow(bundle: Bundle, remark: Str = "", warnings: List<Text> = [], children: view()) {
  <li>
    <div class="about">
      <BundleLink bundle={bundle}/>
      <small class="muted">
        "{wording.contents(bundle)} · {bundle.owner}" <Kin bundle={bundle}/>
      </small>
      if not remark.is_empty() { <small class="remark">{remark}</small> }
      for warning in warnings { <small class="status warning">{warning}</small> }
    </div>
    <Sparkline bundle={bundle}/>
    <StageBadge bundle={bundle}/>
    children()
  </li>
}
