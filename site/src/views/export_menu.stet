import browser
import icons { Icon }
import unicode
import widgets/menus
import widgets/toasts
import ../desk
import ../reel/handoff { cut_list, highlights_list, joint_cut_list }

pub view ExportMenu() {
  live are_all_empty = desk.reels.all(named => named.highlights.length() == 0)

  <menus.Menu aria-label="Export" disabled={@are_all_empty}>
    view label() {
      <Icon name={icons.download}/><span class="wide-only">"Export"</span>
    }
    <menus.MenuItem disabled={desk.clips.is_empty()} on.click={copy_list()}>
      "Copy the highlights list"
    </menus.MenuItem>
    <menus.MenuItem disabled={desk.clips.is_empty()} on.click={download_cut_list()}>
      "Download the cut list (CSV)"
    </menus.MenuItem>
    <menus.MenuItem on.click={download_joint_cut_list()}>
      "Download every edition's cut list (CSV)"
    </menus.MenuItem>
  </menus.Menu>
}

action copy_list() {
  skip if running

  if await Clipboard.write(highlights_list(desk.highlights, desk.edition.name)) {
    toasts.show("The highlights list is copied.", kind: :success)
  } else {
    toasts.show("This browser wouldn't copy it. Download the cut list instead.", kind: :error)
  }
}

fn download_cut_list() {
  name = "match-{desk.seed}-{for_file_name(desk.edition.name)}-cut-list.csv"
  download_csv(name, cut_list(desk.highlights, desk.plan.rules))
}

fn download_joint_cut_list() {
  download_csv("match-{desk.seed}-all-editions.csv", joint_cut_list(desk.reels, desk.plan.rules))
}

// Without this, Excel garbles any letter outside ASCII, as in a rule that's named in Hindi.
const byte_order_mark = "\u{feff}"

fn download_csv(name: Str, text: Str) { Files.download(File([byte_order_mark, text], name)) }

// Hyphens take the place of spaces, and of the characters that some systems refuse.
fn for_file_name(name: Str) -> Text {
  lowered = unicode.lower(name)
  words = unicode.split_where(lowered, char => char.is_space() or `\/:*?"<>|`.contains("{char}"))
  words.filter(word => not word.is_empty()).join("-")
}
