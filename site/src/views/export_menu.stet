import browser
import icons { Icon }
import widgets/menus
import widgets/toasts
import ../desk
import ../reel/handoff { cut_list, highlights_list }

pub view ExportMenu() {
  <menus.Menu aria-label="Export" disabled={desk.clips.is_empty()}>
    view label() {
      <Icon name={icons.download}/><span class="wide-only">"Export"</span>
    }
    <menus.MenuItem on.click={copy_list()}>"Copy the highlights list"</menus.MenuItem>
    <menus.MenuItem on.click={download_cut_list()}>"Download the cut list (CSV)"</menus.MenuItem>
  </menus.Menu>
}

action copy_list() {
  skip if running

  if await Clipboard.write(highlights_list(desk.highlights)) {
    toasts.show("The highlights list is copied.", kind: :success)
  } else {
    toasts.show("This browser wouldn't copy it. Download the cut list instead.", kind: :error)
  }
}

// Without this, Excel garbles any letter outside ASCII, as in a rule that's named in Hindi.
const byte_order_mark = "\u{feff}"

fn download_cut_list() {
  text = cut_list(desk.highlights, desk.plan.rules)
  Files.download(File([byte_order_mark, text], "match-{desk.seed}-cut-list.csv"))
}
