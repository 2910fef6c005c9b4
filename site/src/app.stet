import ./views/length { ReelLength }
import ./views/results { Results }
import ./views/top_bar { TopBar }

view Page() {
  <div class="suite dark">
    <TopBar/>
    <main class="pane stage-pane"><ReelLength/></main>
    <Results/>
  </div>
}
