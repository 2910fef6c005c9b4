// Says that a saved plan couldn't be read, and offers its text.
import browser
import icons { Icon }
import ../desk
import ../plan { Plan }

pub view UnreadNotices() {
  live first_visit = Plan.starter().rules_and_settings()

  for text in desk.unread_plans {
    <div class="alert warning" role="alert">
      <p>
        if desk.has_starter_rules or desk.plan.rules_and_settings() == @first_visit {
          "Your saved plan couldn't be read, so this page is showing the starter rules."
        } else {
          "A saved plan couldn't be read, so the rules here took its place."
        }
      </p>
      <button class="small" on.click={Files.download(File([text], "unread-plan.txt"))}>
        <Icon name={icons.download}/>"Download the unread plan"
      </button>
      <button class="small ghost" on.click={desk.dismiss_unread(text)}>"Dismiss"</button>
    </div>
  }
}
