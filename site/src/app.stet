import widgets/dialog
import widgets/toasts
import widgets/tooltips
import ./desk
import ./gestures
import ./views/editions { Editions }
import ./views/keys
import ./views/length { ReelLength }
import ./views/match_map { MatchMap }
import ./views/monitor { Monitor }
import ./views/results { Results }
import ./views/rule_list { RulesPane }
import ./views/top_bar { TopBar }
import ./views/transport { Transport }
import ./views/unread_notice { UnreadNotices }

// Whichever button, key or task calls for it, the editor has agreed first.
claim before desk.restore_starter_rules() { dialog.confirm returned true }

view Page() {
  <gestures.Surface class="suite dark" on.keydown={keys.press(event)}>
    <TopBar/>
    <RulesPane/>
    <main class="pane stage-pane">
      <UnreadNotices/>
      <Editions>
        <Monitor/>
        <Transport/>
        <ReelLength/>
        <MatchMap/>
      </Editions>
    </main>
    <Results/>
    <keys.Help/>
    <dialog.ConfirmDialog/>
    <toasts.ToastList/>
    <tooltips.Tooltips popup_class="tip"/>
  </gestures.Surface>
}
