import ./views/length { ReelLength }
import ./views/results { Results }
import ./views/rule_list { RulesPane }
import ./views/top_bar { TopBar }

view Page() {
  <div class="suite dark">
    <TopBar/>
    <RulesPane/>
    <main class="pane stage-pane"><ReelLength/></main>
    <Results/>
  </div>
}
