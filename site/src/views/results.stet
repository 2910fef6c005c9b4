// What the rules made: the running order, and the picks that were cut.
import page
import widgets/tabs
import ../cricket/commentary { headline, reference }
import ../desk
import ../playback
import ../reel/clip { Clip }
import ../reel/explain { consolation }
import ../reel/highlights { Decision }
import ../reel/times { clock, duration, timecode }
import ../rules/wording
import ./inspector { Inspector }
import ./marks { MarkButtons, PinRefusal }
import ./parts { BallMark, SourceTag, tone }

type Tab = reel | cuts | ball

var selected_tab = Tab.reel

// Puts a ball on the monitor, and opens its details.
pub fn inspect(at: Size) {
  playback.show_ball(at)
  @selected_tab = :ball

  // On a narrow screen the details are far below the map.
  Window.scroll_into_view("results-pane")
}

pub view Results() {
  live cuts = desk.highlights.decisions.filter(decision => not decision.is_in_reel())

  <section id="results-pane" class="pane results-pane" aria-label="Results">
    <tabs.Tabs
      id="results"
      class="choices"
      aria-label="Results"
      items={Tab.all}
      selected={@selected_tab}
      on.select={@selected_tab = value}
    >
      view label(choice) {
        match choice {
          :reel => "Clips ({desk.clips.size})"
          :cuts => "Cuts ({@cuts.size})"
          :ball => "Ball details"
        }
      }
    </tabs.Tabs>
    <tabs.Panel id="results" class="panel">
      <div id="sheet" class="sheet" key={@selected_tab}>
        match @selected_tab {
          :reel => <RunningOrder/>
          :cuts => <Cuts cuts={@cuts}/>
          :ball => <Inspector at={playback.ball}/>
        }
      </div>
    </tabs.Panel>
  </section>
}

view RunningOrder() {
  // Only the list scrolls, since scrolling the page could take the monitor out of sight.
  task follow_the_monitor {
    restart on playback.clip_number

    await next_draw()
    (some(sheet), some(list)) = (page.rect("#sheet"), page.rect("#sheet ol")) else return
    card = page.rect("#sheet .current") else return
    if sheet.y <= card.y and card.y + min(card.height, 120.0) <= sheet.y + sheet.height { return }
    Window.scroll("sheet", 0, (card.y - list.y).to_int() else 0)
  }

  if desk.clips.is_empty() {
    <p class="empty">"The reel is empty. Switch on a rule, or allow it more time."</p>
  }
  <ol>
    for clip in desk.clips { <ClipCard clip={clip}/> }
  </ol>
}

view ClipCard(clip: Clip) {
  <li
    class="entry clip {tone(clip.reasons[0].pick.source)}"
    class.current={playback.clip_number == clip.number}
  >
    <p class="times">
      <b>"Clip {clip.number}"</b>
      <span>"at {clock(clip.offset)}, for {duration(clip.span.length())}"</span>
      <span class="end">"{timecode(clip.span.start)}–{timecode(clip.span.end)}"</span>
    </p>
    for at in clip.balls {
      <BallLine at={at}/>
      for place, decision in clip.reasons_after(at) key place { <Why decision={decision}/> }
    }
    if clip.held > 0 {
      <p class="held">"Held {duration(clip.held)} longer to fill the slot."</p>
    }
  </li>
}

view Cuts(cuts: [Decision]) {
  if cuts.is_empty() {
    <p class="empty">"Nothing was cut."</p>
  } else {
    <p class="hint preface">
      "These are in the order that they were first tried. Click one to watch it or pin it."
    </p>
  }
  <ol>
    for decision in cuts key (decision.pick.source, decision.pick.ball) {
      <li class="entry cut {tone(decision.pick.source)}">
        for at in decision.pick.balls { <BallLine at={at}/> }
        <Why decision={decision}/>
      </li>
    }
  </ol>
}

view BallLine(at: Size) {
  live is_chosen = playback.chosen_ball == at

  ball = desk.game.balls.get(at) else return

  <button class="plain ball" aria-expanded={@is_chosen} on.click={playback.replay_ball(at)}>
    <BallMark ball={ball}/>
    <span class="headline">{headline(desk.game, at)}</span>
    <small>{reference(ball)}</small>
  </button>
  if @is_chosen {
    <div class="actions">
      <MarkButtons at={at}/>
      <button class="small ghost" on.click={inspect(at)}>"Details"</button>
    </div>
    <PinRefusal at={at}/>
  }
}

view Why(decision: Decision) {
  <p class="why">
    <SourceTag source={decision.pick.source}/>
    if decision.pick.source is :rule(rank) and desk.plan.rules.get(rank) is some(rule) {
      " {wording.reason(rule, desk.game, decision.pick.ball, set_aside: decision.pick.set_aside)}"
    }
    " {explain.verdict(decision)}"
    if consolation(decision, desk.clips) is some(note) { " {note}" }
  </p>
}
