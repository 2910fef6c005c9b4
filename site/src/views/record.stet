// The ball-by-ball record, with the facts that are derived from it, to search and sort.
import fields
import icons { Icon }
import extra/data_table { DataTable, column }
import widgets/dialog { Dialog }
import ../cricket/commentary { headline, reference }
import ../desk
import ../reel/clip { clip_showing }
import ../reel/explain { picked_by }
import ./parts { BallMark }
import ./results { inspect }

data Line {
  number: Int,
  ball: Text,
  story: Text,
  score: Text,
  batter_runs: Int,
  partnership: Int,
  bowler_wickets: Int,
  rules: Text,
  status: Text,
}

Line is fields.Fields

fn line(at: Size) -> Line {
  facts = desk.game.facts[at]
  decisions = desk.highlights.decisions.filter(decision => decision.pick.balls.has(at))

  Line {
    number: at + 1,
    ball: reference(desk.game.balls[at]),
    story: headline(desk.game, at),
    score: "{facts.team_runs.after}/{facts.team_wickets.after}",
    batter_runs: facts.batter_runs.after,
    partnership: facts.partnership.after,
    bowler_wickets: facts.bowler_wickets.after,
    rules: picked_by(decisions, desk.plan.rules).join(", "),
    status: if clip_showing(desk.clips, at) is not none {
      "In"
    } else if decisions.is_empty() {
      "Not picked"
    } else {
      "Cut"
    },
  }
}

pub view Record(on.close) {
  live lines = List.filled_by(desk.game.balls.size, at => line(at))
  live columns = [
    column("number", "No.", numeric: true, searchable: false),
    column("ball", "Ball", sortable: false),
    column("story", "What happened", sortable: false),
    column("score", "Score", sortable: false, searchable: false),
    column("batter_runs", "Batter", numeric: true, searchable: false),
    column("partnership", "Stand", numeric: true, searchable: false),
    column("bowler_wickets", "Bowler's wickets", numeric: true, searchable: false),
    column("rules", "Picked by", sortable: false),
    column("status", "Reel", filter: true, searchable: false),
  ]
  live table = data_table.table(@lines, row => "{row.number}", @columns, default_sort: "number")

  fn open(at: Size) {
    inspect(at)
    on.close()
  }

  <Dialog class="record" aria-label="Ball-by-ball record" on.close={on.close()}>
    <header>
      <h2>"Ball-by-ball record"</h2>
      <button class="icon ghost" aria-label="Close" on.click={on.close()}>
        <Icon name={icons.x}/>
      </button>
    </header>
    <DataTable table={@table} label="Balls">
      view cell(row, field) {
        match field {
          "story" => <button
            class="plain story"
            aria-label={row.story}
            on.click={open(row.number - 1)}
          >
            if desk.game.balls.get(row.number - 1) is some(ball) { <BallMark ball={ball}/> }
            <span class="words">{row.story}</span>
          </button>
          "status" => <span
            class="badge"
            class.success={row.status == "In"}
            class.warning={row.status == "Cut"}
          >
            {row.status}
          </span>
          else => "{@table.cell_text(row, field)}"
        }
      }
    </DataTable>
  </Dialog>
}
