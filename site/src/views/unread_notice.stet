// Says that a saved plan couldn't be read, and offers its text.
import browser
import icons { Icon }
import ../desk
import ../unread

pub view UnreadNotices() {
  for text in unread.plans {
    <div class="alert warning" role="alert">
      <p>
        if desk.shows_starter_rules {
          "Your saved plan couldn't be read, so this page is showing the starter rules."
        } else {
          "A saved plan couldn't be read, so the rules here took its place."
        }
      </p>
      <button class="small" on.click={Files.download(File([text], "unread-plan.txt"))}>
        <Icon name={icons.download}/>"Download the unread plan"
      </button>
      <button class="small ghost" on.click={unread.dismiss(text)}>"Dismiss"</button>
    </div>
  }
}
