import widgets/dialog
import widgets/toasts
import widgets/tooltips
import ./desk
import ./views/double_clicks
import ./views/editions { Editions }
import ./views/keys
import ./views/length { ReelLength }
import ./views/match_map { MatchMap }
import ./views/monitor { Monitor }
import ./views/transport { Transport }
import ./views/results { Results }
import ./views/rule_list { RulesPane }
import ./views/slider
import ./views/top_bar { TopBar }
import ./views/unread_notice { UnreadNotices }

// Whichever button, key or task calls for it, the editor has agreed first.
claim before desk.restore_starter_rules() { dialog.confirm returned true }

view Page() {
  // A press on a slider's track moves it before it gets the focus, and the drag is still one step.
  var is_pressed = false

  // A slider or a field sends `change` when it's let go, which ends its step in the history.
  <div
    class="suite dark"
    on.mount={
      double_clicks.guard()
      slider.watch_scrolling()
    }
    on.change={desk.end_gesture()}
    on.keydown={keys.press(event)}
    on.focusin={if not @is_pressed { desk.end_gesture() }}
    on.pointerdown={
      @is_pressed = true
      desk.end_gesture()
    }
    on.pointerup={@is_pressed = false}
    on.pointercancel={@is_pressed = false}
  >
    <TopBar/>
    <RulesPane/>
    <main class="pane stage-pane">
      <UnreadNotices/>
      <Editions>
        <Monitor/>
        <Transport/>
        <ReelLength/>
        <MatchMap/>
      </Editions>
    </main>
    <Results/>
    <keys.Help/>
    <dialog.ConfirmDialog/>
    <toasts.ToastList/>
    <tooltips.Tooltips popup_class="tip"/>
  </div>
}
