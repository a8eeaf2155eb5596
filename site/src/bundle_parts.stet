// The small views that stand for a bundle wherever it's listed.
import ../../src/bundles { Bundle }

pub view BundleLink(bundle: Bundle, ...a) {
  <a href="/bundles/{bundle.number}" class="bundle-name" ...><BundleName bundle={bundle}/></a>
}

pub view BundleName(bundle: Bundle) {
  <span class="tag">"No. {bundle.number}"</span>
  " {bundle.details.label}"
}

pub view StageBadge(bundle: Bundle) {
  <span class="badge stage stage-{bundle.stage.name}">{bundle.stage.title}</span>
}
