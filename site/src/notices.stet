// Notices that stay until they're dismissed. They're part of the page, above the screen, since a
// toast that stayed would cover whatever came under it.
import icons { Icon }

var notices: List<Text> = []

pub fn show(text: Text) {
  @notices.push(text)
  Window.focus("tag-notices")  // so that it's scrolled to, and read out
}

pub view Notices() {
  if not @notices.is_empty() {
    <div id="tag-notices" class="stack tag-notices" role="status" tabindex="-1">
      for text in @notices {
        <div class="alert success">
          <span>{text}</span>
          <button
            class="ghost icon small"
            aria-label="Dismiss"
            on.click={@notices.retain(other => other != text)}
          >
            <Icon name={icons.x}/>
          </button>
        </div>
      }
    </div>
  }
}
