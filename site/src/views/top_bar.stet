import icons { Icon }
import ../cricket/commentary { overs, score_line }
import ../desk
import ../history
import ../match_ball { Seed }
import ./export_menu { ExportMenu }
import ./keys
import ./record { Record }

pub view TopBar() {
  var is_record_open = false

  <header>
    <div class="name">
      <svg viewBox="0 0 28 28" width="30" height="30" aria-hidden="true">
        <path class="stumps" d="M7 9v16M14 9v16M21 9v16M6 5.5l6.5-2M16 5h6"/>
      </svg>
      <hgroup><h1>"Stumps"</h1><p>"Highlights the moment the match ends"</p></hgroup>
    </div>
    <div class="fixture">
      <MatchButton label="Previous match" seed={Seed.of(desk.seed - 1)}>
        <Icon name={icons.chevron_left}/>
      </MatchButton>
      <Scoreboard/>
      <MatchButton label="Next match" seed={Seed.of(desk.seed + 1)}>
        <Icon name={icons.chevron_right}/>
      </MatchButton>
    </div>
    <div class="tools">
      <button
        class="icon ghost"
        aria-label="Undo"
        data-tip="Undo"
        disabled={not history.can_undo}
        on.click={desk.undo()}
      >
        <Icon name={icons.undo_2}/>
      </button>
      <button
        class="icon ghost"
        aria-label="Redo"
        data-tip="Redo"
        disabled={not history.can_redo}
        on.click={desk.redo()}
      >
        <Icon name={icons.redo_2}/>
      </button>
      <button aria-label="Ball by ball" on.click={@is_record_open = true}>
        <Icon name={icons.table}/><span class="wide-only">"Ball by ball"</span>
      </button>
      <ExportMenu/>
      <button
        class="icon ghost"
        aria-label="How it works"
        data-tip="How it works"
        on.click={keys.open_help()}
      >
        <Icon name={icons.circle_question_mark}/>
      </button>
    </div>
  </header>
  if @is_record_open { <Record on.close={@is_record_open = false}/> }
}

view MatchButton(label: Str, seed: Seed?, children: view()) {
  <button
    class="icon"
    aria-label={label}
    data-tip={label}
    disabled={seed is none}
    on.click={desk.open_match(seed else return)}
  >
    children()
  </button>
}

view Scoreboard() {
  <div class="scoreboard">
    for score in desk.game.scores() key score.team {
      <p class="side team-{score.team.name}">
        <span>{score.team.label}</span>
        " "
        <b>{score_line(score)}</b>
        " "
        <small>"({overs(score.balls)})"</small>
      </p>
    }
    <p class="outcome">"Match {desk.seed}: {desk.game.outcome()}"</p>
  </div>
}
