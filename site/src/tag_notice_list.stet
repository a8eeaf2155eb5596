// The notices about spares' tags, which stay until they're dismissed. They're part of the page,
// above the screen, since a toast that stayed would cover whatever came under it.
import icons { Icon }
import ../../src/dividing { NewTag }
import ../../src/tag_notices { ShownNotice }
import ./wording

// So that they're scrolled to, and read out.
pub fn focus() { Window.focus("tag-notices") }

fn order_for(tag: NewTag) -> Text {
  "Write No. {tag.number} on a new tag for the {wording.left_over(tag.share)} from No. {tag.share.lot.number}."
}

pub view TagNoticeList(notices: List<ShownNotice>) {
  live shown = notices.filter(it => Server.tag_notices.dismiss.pending_for(it.number) is none)

  if not @shown.is_empty() {
    <div id="tag-notices" class="stack tag-notices" role="status" tabindex="-1">
      for notice in @shown {
        <div class="alert success">
          <span>{notice.tags.map(order_for).join(" ")}</span>
          <button
            class="ghost icon small"
            aria-label="Dismiss"
            on.click={Server.tag_notices.dismiss(notice.number)}
          >
            <Icon name={icons.x}/>
          </button>
        </div>
      }
    </div>
  }
}
