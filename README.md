# Stumps

A cricket highlight rule builder. An editor writes rules such as "a batter's score reaches 50" or
"three big hits running". The page tries them on every ball of an invented Twenty20 match, fits the
clips into reels of limited length, plays them, and explains each inclusion and each cut.

It's written in Stet and runs in the browser, with no server. Stet's pages are experimental, and
this one has only been tried in Chromium.

    stet run --watch    # serves it at http://127.0.0.1:8080
    stet prove          # proves the claims
    stet test           # runs the tests
    stet test --browser # runs them all in Chromium, with a long one of Undo

## Using it

- **Rules**, on the left, fill the reel from the top. Drag one to change its priority, or click it
  to edit its clauses, its lead-in, its run-on and its share. **Add rule** has ready-made ones.
- The tabs above the monitor are the **editions**. **Add** copies the open one, and **Rename** and
  **Delete** act on it.
- **Allowed length**, **Fill the slot** and **Padding limit** are the open edition's, and **Watch
  the reel** plays it. There's no real footage, so each ball is acted out from the record.
- A reel plays for its length divided by the speed, at any frame rate, and the poster is back on the
  next frame. It waits while the tab is hidden, or if the page is frozen for over 1.5 seconds.
- **Clips** and **Cuts** give the reason for every decision. Click a ball there, on the **Match
  map** or in **Ball by ball** to watch it, see what each clause made of it, pin it or leave it
  out.
- Where dots overlap on the map, a click opens the one in that row whose middle is nearest, in or
  cut, and the earlier on a tie. The tip names the same ball. With under two pixels to a ball, as on
  a phone, that can't always be the ball that you meant, so check **Ball details**, whose arrows step
  to its neighbours.
- The arrows by the score try the same rules on other matches. **Export** gives the open edition's
  highlights list or its cut list as CSV, or every edition's cut list in one. `?` lists the keys.
- Your work is saved in the browser. **Undo** and **Redo** reach every step, however many there are,
  until you reload, or until another tab changes anything, even which match or edition is open.
  After that, what was deleted or replaced can't be had back. **Go back to the starter rules** asks
  first, and deleting a rule or an edition doesn't.
- The second click of a double click, or a double tap, never acts on a control or an edition that
  the first brought up. So it only opens a rule, and **Add** and **Delete** act once. Quick clicks on
  the match arrows, **Undo** and **Redo** count one each.
- A swipe that scrolls changes nothing, even if it starts on a slider, and nor does the touch that
  stops the page. A tap on a slider sets it, and so does a sideways drag, as one step for Undo.
- If the saved plan can't be read, the page opens on the starter rules, says so, and offers the text
  as a download. The notice stays, in every tab and through reloads, until it's dismissed. A tab
  that's already open keeps the plan that it had.

## Editions

A plan has one to six editions, each with a reel of its own, and the page shows the open one.

- They all have the same match, rules and left-out balls. Each has its own allowed length, padding
  limit, **Fill the slot** and pins, and its own switch and share for each rule.
- **The padding limit,** from 0 to 10 seconds, shortens each lead-in and run-on, a pin's too.
- **A share** is 5% to 100%, in steps of 5. A rule's allowance is that much of the allowed length,
  rounded down, and only the seconds that its own picks add count against it. A pick that would fit,
  but would take its rule past that, waits. After the last rule, the waiting picks are offered again
  in the same order, with no allowances. Pins have no share.
- **Leaving a ball out** removes its pins in every edition, and it can't be pinned until it's put
  back.
- **A name** can't be blank, or another edition's, ignoring case and outer spaces.
- A first visit has Highlights (6:00), Short (3:00) and Social (1:00). A plan that was saved before
  there were editions loads as one, "Highlights", with the reel that it had in every match.
- A new rule starts on, at 100%, in every edition. So do the starters after **Go back to the starter
  rules**, which keeps the editions and their pins.

## Filling the slot

**Fill the slot** is off on a first visit, and in a plan that was saved before it existed. **Go back
to the starter rules** leaves it alone.

- When it's on, the picks are decided just as when it's off. The spare seconds are then dealt to the
  ends of the clips, one at a time, from the last clip back to the first and round again. A reel
  with no clips stays empty.
- Those seconds belong to no pick. No padding limit, run-on, allowance or rule's summary counts
  them, and a clip that gained some says how many.
- **A clip is never held into the next ball or the next clip.** It stops there, and the others take
  its turns. If they've all stopped, the reel stays short, and the page says why. It gains seconds no
  other way.
- A clip that's held right up to the next one stays a clip of its own, so none is renumbered.
- The recording runs on after the match, so the last ball's clip may be held as long as it takes,
  which can be minutes in a reel with few picks.

## The rules that it keeps

These are proved for any rules, pins, length, padding limit and shares, whether or not the slot is
filled, and for any match whose balls are at least 10 seconds apart. Every invented match is proved
to be one.

The proofs cover how a reel is worked out from those choices. That the page records each choice,
works out each edition's reel from the right ones, and draws the result, is only tested.

- **Each clause and rule picks the balls that it should,** and the explanations get the same answer
  from a clause as the reel did. What counts as each event (a four, a catch), what each ball adds to
  a total, the target of the chase and where an innings ends are only tested. (`rules/`)
- **A milestone fires once,** on the ball that takes a total to its number or past it. A rule that
  requires one picks at most one ball for each batter, bowler, partnership, innings or over. If
  the rule is on and asks for nothing more, everyone who gets there is picked, though the pick
  can still be cut. (`cricket/tally.stet`, `reel/highlights.stet`)
- **Each pin, and each ball that a rule picks, gets exactly one decision,** in or cut, and nothing
  else gets any. A rule that's switched off picks nothing. A pick has the balls, the lead-in and the
  run-on that it should, within the padding limit. (`reel/picks.stet`, `reel/highlights.stet`)
- **The reel is filled by priority:** pins in match order, and then the rules from the top, each in
  the order that it prefers. A pick that isn't left out gets in if it fits, unless it would take its
  rule past its allowance. Then it waits, and gets in if it still fits at its second turn. The
  seconds that it needed, that its rule had used and that were left are counted correctly. A pick
  that's cut for lack of room wouldn't fit the finished reel, even with no clip held.
  (`reel/highlights.stet`)
- **No rule goes past its allowance until every rule has had its turn.** A pin never waits, and nor
  does a pick whose rule is at 100%. (`reel/highlights.stet`)
- **Fill the slot changes no decision,** and none of the figures behind one. With it off, no clip is
  held. (`plan.stet`)
- **With it on, the reel is exactly its allowed length,** unless it's empty or every clip has
  reached the next ball, the next clip or the recording's limit of 24 hours. Only the clips' ends
  move. A clip that still has room is held at least as long as each earlier clip, and at most a
  second less than each later one. (`reel/holds.stet`, `reel/highlights.stet`)
- **Changing an edition's name, length, padding limit, Fill the slot, pins, switches or shares
  changes no other edition's reel.** Adding or deleting one leaves the others as they were, and
  there are always one to six. A new name is refused exactly when it's blank or another's.
  (`plan.stet`)
- **A plan from before editions loads as one edition,** with its length and switches, a padding
  limit of 10, every share at 100% and Fill the slot off. That an older plan keeps its rules, pins,
  left-out balls and reels is only tested. One plan of each older form is compared with the old
  program, in all 999 matches. (`old_plan.stet`)
- **A ball that's left out is never in the reel,** not even for a second of another's lead-in or
  hold. A ball runs from the bowler's last strides until it's dead, so the start of its run-up and
  what follows it can still be shown. (`reel/highlights.stet`)
- **The reel has all the footage of each pick that's in,** and no other but the holds. It shows only
  those picks' balls, and never part of a ball. (`reel/highlights.stet`)
- **A pick is cut for a left-out ball only if it needs that ball.** An "any of" pick sets aside the
  clauses that need one, and is cut if none that holds remains, or its own ball is left out. The
  reel is then filled afresh, so other picks can gain or lose their room. (`reel/highlights.stet`,
  `reel/picks.stet`)
- **Clips are in match order, and no second of footage is in two of them.** (`reel/footage.stet`,
  `reel/holds.stet`)
- **The reel never exceeds its allowed length,** even for a pin or a hold. (`reel/reel.stet`,
  `reel/highlights.stet`)
- **Every clip has a ball and a reason.** It lists just the balls that it shows, and just the picks
  that brought them in. A jump over a gap between clips skips none of the reel, and the monitor
  always has one of the clip's balls to show. Which ball that is, and which one each reason is
  printed under, are only tested. (`reel/highlights.stet`, `replay/position.stet`)
- **Playing on by some time moves exactly that far through the reel,** even over a gap between
  clips, and ends just when the reel is used up. How much time each frame counts for, the speed, and
  the wait for a hidden tab are only tested. (`replay/position.stet`)
- **The highlights list and the cut list have the reel's times.** Each has a line for each clip, in
  match order, with the time at which it starts in the reel. The list's heading gives the reel's
  length. The cut list has each clip's times in the recording, and its seconds add up to the reel's.
  Which balls, rules and edition they name, the column headings, and the file's name and encoding
  are only tested. (`reel/handoff.stet`)
- **No cell of either CSV download runs as a formula.** That the download of every edition has each
  one's own cut list, after its name and in order, is only tested. (`reel/handoff.stet`)
- **Pinning a ball or leaving it out changes no other ball's mark,** in any match, and a ball that's
  left out is pinned in no edition. (`plan.stet`)
- **A new rule is on, at 100%, in every edition.** Adding it, or setting its priority in its editor,
  keeps the others in order. Dragging, editing and deleting one are only tested. (`plan.stet`)
- **"Go back to the starter rules" acts only after a yes.** It leaves every rule on, at 100%, and
  the editions otherwise as they were. That a yes replaces the rules is only tested. (`app.stet`,
  `plan.stet`)
- **An invented chase stops on the winning run.** Only a boundary can score more than was needed.
  (`cricket/invent.stet`)

Trying a rule on a match is proved not to panic. The other proofs say nothing of a step that panics
or never ends.

These are checked at run time: no two rules share an id, no edition's name is blank or another's, a
saved plan's numbers are in range, and no footage lies past the 24th hour. A saved plan that fails
gives way to the starter.

The rest is only tested: that the invented matches keep the other laws and never change, the
result, all wording (such as which clauses a reason gives, and "Held 2s longer"), the playback
controls, saving and undo, double clicks, swipes, which dot a click opens, and the notice of an
unread plan. Sequences, "Bowler's revenge", Undo, the whole filling of the reel and its holds are
also compared with plain models. The animation is checked only for where the ball and the batters
end up, and when the stumps break. The touch that stops a coasting page was only tried by hand, and
all touch was emulated.

## Where the brief was silent

- A big hit is a four or a six. A fourth hit running is picked too, and shares the footage that it
  has in common with the first three.
- Where a sequence or a "Follows" clause looks for dot balls, a wide counts as a ball that isn't
  one. It breaks no other run. Neither kind of clause looks back past the innings break.
- One batter's or one bowler's run passes over the balls that others faced or bowled. A "Follows"
  clause has the same choice, and starts as "by anyone", as does one that was saved without it.
  The ready-made "Bowler's revenge" is "from one bowler".
- A sequence shows all of its balls or none, and a "Follows" clause also shows the latest ball that
  it could follow. In an "all of" rule, leaving one of those out cuts the whole pick.
- An "any of" rule sets such a clause aside, if another holds that needs no left-out ball. The pick
  keeps its turn, with just the balls and the reasons of the clauses that remain. If none remains,
  or the picked ball itself is left out, it's cut whole. No clause is set aside to make room.
- A pick that doesn't fit is cut and never trimmed, and a shorter one of lower priority may then
  take the room. A pick only pays for the seconds that the reel doesn't have yet.
- Lead-in and run-on go up to 10 seconds each. That's the shortest gap between two balls, so a clip
  never starts or ends in the middle of one.
- A milestone is a whole number from 1 to 999, and a situation's number is from 0 to 999. For
  anything else the page gives the range, and the rule keeps its last good number.
- A situation, such as the runs needed, is judged as the bowler runs in.
- A run out counts for the team, and not for the bowler or toward a hat-trick.
- Pins and left-out balls belong to one match, and all else applies to every match.
- A copy goes last and is opened, as "Short copy", or "Short copy 2" if that's taken. Deleting an
  edition opens the next, or else the last. Names are saved without their outer spaces.
- Opening an edition is a step for Undo, and other tabs follow it, just as for a match. The monitor
  keeps its place.
- A pick that waited keeps its first turn's place among the cuts and a clip's reasons. The seconds
  in a rule's summary include its second turns, so they can be more than its allowance.
- **Go back to the starter rules** is offered unless the open edition has just the starters, each
  on at 100%. So a first visit offers it in Short and Social, and not in Highlights.
- A tie ends the match, with no super over.

## The code

It's all in `site/src`. `cricket/` has the match, `rules/` picks from it, `reel/` fits the picks
together and `replay/` acts them out, and none of those has any state. `plan.stet` and
`edition.stet` are what's saved, and `old_plan.stet` reads what was saved before. `desk.stet` and
`playback.stet` hold the state, and `views/` draws it. The longer lemmas are in `reel/proofs/`.
Draw any slider with `views/slider.stet`, which lets a swipe scroll past it.

The page uses Stet's look, data table, sortable list, undo, dialogs, menus, tabs, toasts, tooltips,
shortcuts and icons. It leaves out four parts that might have fitted:

- `extra/panes`, because the three columns have to restack on a narrow screen.
- `extra/zoomable`, because the map's use is to show the whole match at once.
- `widgets/combobox`, because the longest list has 22 names, which a plain select handles.
- `filters`, because its conditions see one row, and can't express a milestone or a sequence.
