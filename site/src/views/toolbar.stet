import icons { Icon }
import widgets/menus
import widgets/toasts
import ../catalog
import ../session
import ../session/address { link_to_share }
import ../session/starting_over
import ../words

pub view StartOver() {
  <menus.Menu class="ghost">
    view label() { <Icon name={icons.rotate_ccw}/> "Start over" }
    for model in catalog.typical_of_each_kind {
      <menus.MenuItem on.click={starting_over.start_with_kind(model)}>
        {words.kind_title(model.kind)}
      </menus.MenuItem>
    }
    <menus.MenuItem on.click={starting_over.start_with_surprise()}>"Surprise me"</menus.MenuItem>
    <menus.MenuItem on.click={starting_over.clear_everything()}>"Clear everything"</menus.MenuItem>
  </menus.Menu>
}

pub view CopyLink() {
  <button class="ghost" on.click={copy_link()}><Icon name={icons.link}/>"Copy link"</button>
}

action copy_link() {
  skip if running

  if await Clipboard.write(link_to_share(session.trail)) {
    toasts.show("Copied a link to this trail.", kind: :success)
  } else {
    toasts.show("This browser wouldn't copy it. The address bar has the same link.", kind: :warning)
  }
}
