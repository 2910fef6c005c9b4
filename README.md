# Stumps

A cricket highlight rule builder. An editor writes rules such as "a batter's score reaches 50" or
"three big hits running". The page tries them on every ball of an invented Twenty20 match, fits the
clips into a reel of limited length, plays it, and explains each inclusion and each cut.

It's written in Stet and runs in the browser, with no server. Stet's pages are experimental, and
this one has only been tried in Chromium.

    stet run --watch    # serves it at http://127.0.0.1:8080
    stet prove          # proves the claims
    stet test           # runs the tests

## Using it

- **Rules**, on the left, fill the reel from the top. Drag one to change its priority, or click it
  to edit its clauses, its lead-in and its run-on. **Add rule** has ready-made ones.
- **Allowed length** sets the limit, and **Watch the reel** plays it. There's no real footage, so
  each ball is acted out from the record.
- **Clips** and **Cuts** give the reason for every decision. Click a ball there, on the **Match
  map** or in **Ball by ball** to watch it, see what each clause made of it, pin it or leave it
  out.
- The arrows by the score try the same rules on other matches. **Export** gives the highlights list,
  or a cut list as CSV. `?` lists the keys.
- Your work is saved in the browser. It can be undone until you reload, or until another tab changes
  anything, even which match is open. After that, deleted or replaced rules can't be had back.
  **Go back to the starter rules** asks first, and **Delete rule** doesn't.
- If the saved plan can't be read, the page opens on the starter rules, says so, and offers the text
  as a download. The notice stays, in every tab and through reloads, until it's dismissed. A tab
  that's already open keeps the plan that it had.

## Editions

A plan has one to six editions, each with a reel of its own, and the page shows the open one.

- They all have the same match, rules and left-out balls. Each has its own allowed length, padding
  limit and pins, and its own switch and share for each rule.
- **The padding limit,** from 0 to 10 seconds, shortens each lead-in and run-on, a pin's too.
- **A share** is 5% to 100%, in steps of 5. A rule's allowance is that much of the allowed length,
  rounded down, and only the seconds that its own picks add count against it. A pick that would fit,
  but would take its rule past that, waits. After the last rule, the waiting picks are offered again
  in the same order, with no allowances. Pins have no share.
- **Leaving a ball out** removes its pins in every edition, and it can't be pinned until it's put
  back.
- **A name** can't be blank, or another edition's, ignoring case and outer spaces.
- A first visit has Highlights (6:00), Short (3:00) and Social (1:00). A plan that was saved before
  there were editions loads as one, "Highlights", with the reel that it had in every match.
- A new rule starts on, at 100%, in every edition. So do the starters after **Go back to the starter
  rules**, which keeps the editions and their pins.

## The rules that it keeps

These are proved, for any rules, pins and length, and any match whose balls are at least 10 seconds
apart. Every invented match is proved to be one.

- **Each clause and rule picks the balls that it should,** and the explanations get the same answer
  from a clause as the reel did. What counts as each event (a four, a catch), what each ball adds to
  a total, the target of the chase and where an innings ends are only tested. (`rules/`)
- **A milestone fires once,** on the ball that takes a total to its number or past it. A rule that
  requires one has at most one decision for each batter, bowler, partnership, innings or over. If
  the rule is on and asks for nothing more, everyone who gets there is picked, though the pick
  can still be cut. (`cricket/tally.stet`, `reel/highlights.stet`)
- **Each pin, and each ball that a rule picks, gets exactly one decision,** and nothing else gets
  any. A rule that's switched off picks nothing. A pick has the balls, the lead-in and the run-on
  that it should. (`reel/picks.stet`, `reel/highlights.stet`)
- **The reel is filled by priority:** pins in match order, and then the rules from the top, each in
  the order that it prefers. A pick that isn't left out gets in exactly when it fits beside those
  kept before it, and the seconds that it needed and that were left are counted correctly. One
  that's cut for lack of room couldn't be added to the finished reel. (`reel/highlights.stet`)
- **A ball that's left out is never in the reel,** not even for a second of another's lead-in. The
  reel has all the footage of each pick that's said to be in, and no other, and never part of a
  ball. (`reel/highlights.stet`)
- **Leaving a ball out cuts only what needs it.** An "any of" pick is cut for that exactly when its
  own ball is left out, or every clause that holds needs one that is. Otherwise it sets aside just
  the clauses that need one. That its reason omits those is only tested. (`reel/highlights.stet`,
  `reel/picks.stet`)
- **Clips are in match order, and no second of footage is in two of them.** (`reel/footage.stet`)
- **The reel never exceeds its allowed length,** even for a pin. (`reel/reel.stet`)
- **Every clip has a ball and a reason.** It lists just the balls that it shows, and just the picks
  that brought them in. The next time to play is the first that the reel has, and at any such time
  there's a ball of that clip to show. Which of them is on the monitor, and which one each reason is
  printed under, are only tested. (`reel/highlights.stet`, `replay/position.stet`)
- **Both exports are the reel.** Each has a line for each clip, in match order, with the time at
  which it starts in the reel. The list's heading gives the reel's length. The cut list's times in
  the recording repeat no second, its seconds add up to the reel's, and no cell runs as a formula.
  Which balls and rules a line names, its wording, and the downloaded file's encoding are only
  tested. (`reel/handoff.stet`)
- **Pinning a ball or leaving it out changes no other ball's mark,** in any match. Adding a rule, or
  setting its priority in its editor, keeps the others in order. Dragging, editing and deleting one
  are only tested. (`plan.stet`)
- **"Go back to the starter rules" acts only after a yes.** What the question says, and that a yes
  replaces the rules, are only tested. (`app.stet`)
- **An invented chase stops on the winning run.** Only a boundary can score more than was needed.
  (`cricket/invent.stet`)

The proofs are about calls that return. Trying a rule on a match is proved not to panic, and the
rest isn't. They stop at the page: that `desk.stet` and `playback.stet` hand these functions the
current plan and clips, and that the views draw what comes back, is only tested.

These are checked at run time: no two rules share an id, a saved plan's numbers are in range, and no
footage lies past the 24th hour. A saved plan that fails gives way to the starter.

The rest is only tested: that the invented matches keep the other laws and never change, the
result, the wording of the explanations, the playback controls, saving and undo, the notice of an
unread plan, and all that the page draws. Sequences, "Bowler's revenge" and the whole filling of the
reel are also compared with plain models. The animation is checked only for where the ball and the
batters end up, and when the stumps break.

## Where the brief was silent

- A big hit is a four or a six. A fourth hit running is picked too, and shares the footage that it
  has in common with the first three.
- Where a sequence or a "Follows" clause looks for dot balls, a wide counts as a ball that isn't
  one. It breaks no other run. Neither kind of clause looks back past the innings break.
- One batter's or one bowler's run passes over the balls that others faced or bowled. A "Follows"
  clause has the same choice, and starts as "by anyone", as does one that was saved without it.
  The ready-made "Bowler's revenge" is "from one bowler".
- A sequence shows all of its balls or none, and a "Follows" clause also shows the latest ball that
  it could follow. In an "all of" rule, leaving one of those out cuts the whole pick.
- An "any of" rule sets such a clause aside, if another holds that needs no left-out ball. The pick
  keeps its turn, with just the balls and the reasons of the clauses that remain. If none remains,
  or the picked ball itself is left out, it's cut whole. No clause is set aside to make room.
- A pick that doesn't fit is cut and never trimmed, and a shorter one of lower priority may then
  take the room. A pick only pays for the seconds that the reel doesn't have yet.
- Lead-in and run-on go up to 10 seconds each. That's the shortest gap between two balls, so a clip
  never starts or ends in the middle of one.
- A milestone is a whole number from 1 to 999, and a situation's number is from 0 to 999. For
  anything else the page gives the range, and the rule keeps its last good number.
- A situation, such as the runs needed, is judged as the bowler runs in.
- A run out counts for the team, and not for the bowler or toward a hat-trick.
- Pins and left-out balls belong to one match, and all else applies to every match.
- A tie ends the match, with no super over.

## The code

It's all in `site/src`. `cricket/` has the match, `rules/` picks from it, `reel/` fits the picks
together and `replay/` acts them out, and none of those has any state. `desk.stet` and
`playback.stet` hold the state, and `views/` draws it. The longer lemmas are in `reel/proofs/`.

The page uses Stet's look, data table, sortable list, undo, dialogs, menus, tabs, toasts, tooltips,
shortcuts and icons. It leaves out four parts that might have fitted:

- `extra/panes`, because the three columns have to restack on a narrow screen.
- `extra/zoomable`, because the map's use is to show the whole match at once.
- `widgets/combobox`, because the longest list has 22 names, which a plain select handles.
- `filters`, because its conditions see one row, and can't express a milestone or a sequence.
