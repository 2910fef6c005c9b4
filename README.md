# Stumps

Stumps builds cricket highlights from rules. An editor writes rules such as "a batter's score
reaches 50" or "three big hits running". The page tries them on every ball of an invented Twenty20
match, fits the clips into reels of limited length, plays them, and explains each inclusion and each
cut. There's no real footage, so each ball is acted out from the record.

It's written in Stet and runs in the browser, with no server. Stet's pages are experimental, and
this one has only been tried in Chromium. The first of these commands starts it.

    stet run --watch    # serves it at http://127.0.0.1:8080
    stet prove          # proves the claims
    stet test           # runs the tests
    stet test --browser # runs them all in Chromium, with a long one of Undo

## An example

A first visit opens match 32. The rules are on the left, the monitor is in the middle, and the
results are on the right. The Highlights reel has 20 clips and 38 cuts, and the page says "5:59 of
6:00, 1s spare". Say that you want any six of 100 metres or more in it.

1. **Add a rule.** Press **Add rule** and choose the ready-made **Monster six**. Its editor reads
   "When the ball is a six and the length of the hit in metres is at least 100." Under that it says
   "0 of 1 in the reel, adding 0s", so it picked one ball, and that was cut.
2. **See why.** Open **Cuts (39)**. The last entry is Varma's 107m six at DEF 2.3, and it says
   "Needed 11s, but the reel had only 1s left by its turn." A new rule goes last, so the others had
   taken the time.
3. **Change the rule.** Set its **Priority** to "3, after Hat-trick". It now says "1 of 1 in the
   reel, adding 11s", and the reel is "6:00 of 6:00, 0s spare". Khatri's six at KOM 13.1 has lost
   its place, and heads **Cuts (38)** with "Needed 9s, but the reel had only 8s left by its turn."
4. **Export the reel.** Press **Export**, and then **Copy the highlights list**. The list has a
   heading and 20 clips, and it begins like this:

       Konkan Mariners won by 7 wickets: Highlights (6:00)
       0:00  DEF 0.5 Bhoir traps Qadri lbw for 5
       0:12  DEF 2.3 Varma hits Bhoir for six, 107m over square leg

   **Download the cut list (CSV)** gives `match-32-highlights-cut-list.csv`, which puts that six at
   00:03:59 to 00:04:10 in the recording.

**Watch the reel** plays the result. Click a rule to edit its clauses, lead-in, run-on and share, or
drag it to change its priority. **Clips** gives the reason for each pick that got in. Click a ball
in either list, on the **Match map** or in **Ball by ball** to watch it, see what each clause made
of it, pin it or leave it out. The arrows by the score try the same rules on other matches, and `?`
lists the keys.

## The rules

A *pick* is a ball that a rule or a pin has chosen, with any earlier balls that it needs. A *clip*
is one unbroken stretch of the reel, which may show several picks.

### The match

- An invented chase stops on the winning run, so only a boundary can score more than was needed.
- A tie ends the match, with no super over.
- A run out counts for the team, and not for the bowler or toward a hat-trick.

### What a rule picks

- A milestone fires once, on the ball that takes a total to its number or past it. A rule that
  requires one picks at most one ball for each batter, bowler, partnership, innings or over. If the
  rule is on and asks for nothing more, everyone who gets there is picked, though the pick can still
  be cut.
- A milestone is a whole number from 1 to 999, and a situation's number is from 0 to 999. For
  anything else the page gives the range, and the rule keeps its last good number.
- A situation, such as the runs needed, is judged as the bowler runs in.
- A big hit is a four or a six. A fourth hit running is picked too, and shares the footage that it
  has in common with the first three.
- Where a sequence or a "Follows" clause looks for dot balls, a wide counts as a ball that isn't
  one. It breaks no other run. Neither kind of clause looks back past the innings break.
- One batter's or one bowler's run passes over the balls that others faced or bowled. A "Follows"
  clause has the same choice, and starts as "by anyone". The ready-made "Bowler's revenge" is "from
  one bowler".
- A sequence shows all of its balls or none, and a "Follows" clause also shows the latest ball that
  it could follow.
- A rule that's switched off picks nothing.

### Filling the reel

- Each pin, and each ball that a rule picks, gets exactly one decision, in or cut.
- The reel is filled by priority. Pins go first, in match order, and then the rules from the top,
  each in the order that it prefers.
- The reel never exceeds its **Allowed length**, even for a pin or a hold. A pick that doesn't fit
  is cut and never trimmed, and a shorter one of lower priority may then take the room.
- A pick only pays for the seconds that the reel doesn't have yet.
- Clips are in match order, and no second of footage is in two of them.
- Lead-in and run-on go up to 10 seconds each. That's the shortest gap between two balls, so a clip
  never starts or ends in the middle of one.
- The **Padding limit**, from 0 to 10 seconds, shortens each lead-in and run-on, a pin's too.

### Shares

- A rule's share is 5% to 100%, in steps of 5. Its allowance is that much of the allowed length,
  rounded down, and only the seconds that its own picks add count against it.
- A pick that would fit, but would take its rule past its allowance, waits. After the last rule, the
  waiting picks are offered again in the same order, with no allowances.
- Pins have no share, so a pin never waits. Nor does a pick whose rule is at 100%.
- A pick that waited keeps its first turn's place among the cuts and a clip's reasons. The seconds
  in a rule's summary include its second turns, so they can be more than its allowance.

### Pinning a ball and leaving one out

- Pins and left-out balls belong to one match, and all else applies to every match.
- Leaving a ball out removes its pins in every edition, and it can't be pinned until it's put back.
- A ball that's left out is never in a reel, not even for a second of another's lead-in or hold. A
  ball runs from the bowler's last strides until it's dead, so the start of its run-up and what
  follows it can still be shown.
- A pick is cut for a left-out ball only if it needs that ball. In an "all of" rule, leaving out any
  of a pick's balls cuts the whole pick.
- An "any of" rule sets aside each clause that needs a left-out ball, if another holds that needs
  none. The pick keeps its turn, with just the balls and the reasons of the clauses that remain. If
  none remains, or the picked ball itself is left out, it's cut whole. No clause is set aside to
  make room.
- After a ball is left out, the reel is filled afresh, so other picks can gain or lose their room.

### Filling the slot

- **Fill the slot** is off on a first visit. When it's on, the picks are decided just as when it's
  off. The spare seconds are then dealt to the ends of the clips, one at a time, from the last clip
  back to the first and round again. A reel with no clips stays empty.
- Those seconds are a clip's *hold*, and belong to no pick. No padding limit, run-on, allowance or
  rule's summary counts them, and a clip that gained some says how many.
- A clip is never held into the next ball or the next clip. It stops there, and the others take its
  turns. If they've all stopped, the reel stays short, and the page says why. It gains seconds no
  other way.
- A clip that's held right up to the next one stays a clip of its own, so none is renumbered.
- The recording runs on after the match, to a limit of 24 hours. So the last ball's clip may be held
  as long as it takes, which can be minutes in a reel with few picks.

### Editions

- A plan has one to six editions, each with a reel of its own. They're the tabs above the monitor,
  and the page shows the open one. A first visit has Highlights (6:00), Short (3:00) and Social
  (1:00).
- They all have the same match, rules and left-out balls. Each has its own allowed length, padding
  limit, **Fill the slot** and pins, and its own switch and share for each rule.
- A new rule goes last, and starts on, at 100%, in every edition.
- **Add** copies the open edition. The copy goes last and is opened, as "Short copy", or "Short copy
  2" if that's taken.
- **Rename** refuses a name that's blank or another edition's, ignoring case and outer spaces. Names
  are saved without their outer spaces.
- **Delete** removes the open edition, and opens the next, or else the last.

### Going back to the starter rules

- **Go back to the starter rules** is offered unless the open edition has just the starters, each on
  at 100%. So a first visit offers it in Short and Social, and not in Highlights.
- It asks first, and acts only after a yes. Every starter is then on, at 100%, in every edition. The
  editions keep all else, such as their pins and **Fill the slot**.

### Playing the reel

- A reel plays for its length divided by the speed, at any frame rate, and the poster is back on the
  next frame. It waits while the tab is hidden, or if the page is frozen for over 1.5 seconds.
- When another edition is opened, the monitor keeps its place in the recording. If that edition
  hasn't got the footage, the monitor moves on to its next clip.

### Exporting

- **Export** gives the open edition's highlights list or its cut list as CSV, or every edition's cut
  list in one file, in order and each after its name.
- Both lists have a line for each clip, in match order, with the time at which it starts in the
  reel. The highlights list's heading gives the reel's length. The cut list has each clip's times in
  the recording, and its seconds add up to the reel's.
- No cell of either CSV download runs as a formula.

### Saving and Undo

- Your work is saved in the browser, and other tabs follow it, even to another match or edition.
- **Undo** and **Redo** reach every step, however many there are. Opening a match or an edition is a
  step, and so is a whole drag of a slider or a burst of typing.
- The steps last until you reload, or until another tab changes anything, even which match or
  edition is open. After that, what was deleted or replaced can't be had back. Deleting a rule or an
  edition doesn't ask first.
- A plan that was saved before there were editions loads as one, "Highlights", with the reel that it
  had in every match. It keeps its rules, pins, left-out balls, length and switches, and has a
  padding limit of 10 and every share at 100%.
- **Fill the slot** is off in a plan that was saved before it existed, and a "Follows" clause that
  was saved without a choice of player is "by anyone".
- If the saved plan can't be read, the page opens on the starter rules, says so, and offers the text
  as a download. The notice stays, in every tab and through reloads, until it's dismissed. A tab
  that's already open keeps the plan that it had.

### Clicks, taps and swipes

- The second click of a double click, or a double tap, never acts on a control or an edition that
  the first brought up. So it only opens a rule, and **Add** and **Delete** act once. Quick clicks
  on the match arrows, **Undo** and **Redo** count one each.
- A swipe that scrolls changes nothing, even if it starts on a slider, and nor does the touch that
  stops the page. A tap on a slider sets it, and so does a sideways drag.
- Where dots overlap on the map, a click opens the one in that row whose middle is nearest, in or
  cut, and the earlier on a tie. The tip names the same ball.

## Known limits

- With under two pixels to a ball on the map, as on a phone, a click can't always open the ball that
  you meant. So check **Ball details**, whose arrows step to its neighbours.
- After 1000 is refused as a milestone, entering the rule's own number leaves the refusal showing.
- With an edition's name of 240 Latin letters, **Download the cut list** gave no file and no message
  in Chromium. A name of 180 works.
- A "Player" clause also picks a dropped catch, a run out or a stumping by that fielder, which its
  hint doesn't say.
- A tab left open from before there were editions causes false notices of an unread plan.

## What is proved

These hold for any rules, pins, length, padding limit and shares, whether or not the slot is filled,
and for any match whose balls are at least 10 seconds apart. Every invented match is proved to be
one. The proofs cover how a reel is worked out from those choices. Trying a rule on a match is
proved not to panic, and the other proofs say nothing of a step that panics or never ends.

- **The match.** An invented chase stops on the winning run. (`cricket/invent.stet`)
- **Picking.** Each clause and rule picks the balls that it should, and the explanations get the
  same answer from a clause as the reel did. All that's said above of how a milestone fires is
  proved. (`rules/`, `cricket/tally.stet`, `reel/highlights.stet`)
- **Decisions.** Each pick gets exactly one, and nothing else gets any. A pick has the balls, the
  lead-in and the run-on that it should. (`reel/picks.stet`, `reel/highlights.stet`)
- **Priority and shares.** The picks take their turns in the order given above, and each gets in,
  waits or is cut just as those rules say, so no rule goes past its allowance until every rule has
  had its turn. The seconds that a pick needed, that its rule had used and that were left are
  counted correctly. A pick that's cut for lack of room wouldn't fit the finished reel, even with no
  clip held. (`reel/highlights.stet`)
- **Footage.** The reel keeps to its length and to match order, and repeats no second. It has all
  the footage of each pick that's in, and no other but the holds. It shows only those picks' balls,
  and never part of a ball. (`reel/footage.stet`, `reel/reel.stet`, `reel/holds.stet`,
  `reel/highlights.stet`)
- **Left-out balls.** None is shown or pinned in any edition, and picks are cut and clauses set
  aside for them just as described. Marking one ball changes no other ball's mark, in any match.
  (`reel/picks.stet`, `reel/highlights.stet`, `plan.stet`)
- **Holds.** Filling the slot changes no decision and none of the figures behind one, and with it
  off no clip is held. With it on, only the clips' ends move, and the reel is exactly its allowed
  length unless it's empty or every clip has had to stop. A clip that still has room is held at
  least as long as each earlier clip, and at most a second less than each later one.
  (`reel/holds.stet`, `reel/highlights.stet`, `plan.stet`)
- **Clips.** Every clip has a ball and a reason. It lists just the balls that it shows, and just the
  picks that brought them in. (`reel/clip.stet`)
- **Playing.** Playing on by some time moves exactly that far through the reel, even over a gap
  between clips, and ends just when the reel is used up. A jump over a gap skips none of the reel,
  and the monitor always has one of the clip's balls to show. (`replay/position.stet`,
  `replay/on_screen.stet`)
- **Exports.** The lines, times and lengths of the highlights list and the cut list are the reel's,
  and neither download has a formula. (`reel/handoff.stet`)
- **Editions.** Changing what's one edition's own, or its name, changes no other edition's reel.
  Adding or deleting one leaves the others as they were, and there are always one to six. A name is
  refused exactly when it's blank or another's. (`plan.stet`)
- **The list of rules.** A new rule is on, at 100%, in every edition. Adding a rule, deleting one or
  moving one to a given place keeps the others in order. (`plan.stet`)
- **The starter rules.** Going back to them needs a yes. It leaves every rule on, at 100%, and the
  editions otherwise as they were. (`app.stet`, `plan.stet`)
- **Older plans.** One from before editions loads as one edition, with the length, switches, padding
  limit, shares and **Fill the slot** given above. (`old_plan.stet`)

## What is checked as it runs

The page checks that no two rules share an id, that no edition's name is blank or another's, that a
saved plan's numbers are in range, and that no footage lies past the 24th hour. A saved plan that
fails one of these counts as one that can't be read.

## What is only tested

- **The page.** Tests check that it records each choice, works out each edition's reel from the
  right ones, and draws the result. That includes editing a rule, which place a dragged rule is
  dropped in, and that a yes brings back the starters. They also cover saving, Undo, the notice of
  an unread plan, double clicks, swipes, and which dot a click opens.
- **Cricket.** Tests check what counts as each event, such as a four or a catch, what each ball adds
  to a total, the target of the chase, where an innings ends, and the result. They check that the
  invented matches keep the other laws and never change.
- **Wording.** All of it is only tested, such as which clauses a reason gives, which ball it's
  printed under, and "Held 2s longer".
- **Playing.** Tests check the controls, the speed, how much time each frame counts for, the wait
  for a hidden tab, and which of a clip's balls is on the monitor. They check the animation only for
  where the ball and the batters end up, and when the stumps break.
- **Exports.** Tests check which balls, rules and edition they name, the column headings, and the
  file's name and encoding. They check that the download of every edition has each one's own cut
  list.
- **Older plans.** Tests check that one keeps its rules, pins, left-out balls and reels. A plan from
  before editions and one from before **Fill the slot** are compared with the old program, in all
  999 matches.

Sequences, "Bowler's revenge", Undo, the whole filling of the reel and its holds are also compared
with plain models, and a test follows the example above. All touch was emulated. The touch that
stops a coasting page, and the message for a refused clipboard, were only tried by hand.

## The code

It's all in `site/src`.

- `cricket/` has the match, `rules/` picks from it, `reel/` fits the picks together and `replay/`
  acts them out. None of those has any state. In `reel/`, the longer spec functions are in `specs/`,
  and the longer lemmas are in `proofs/`.
- `plan.stet`, `edition.stet` and `match_ball.stet` are what's saved, and `old_plan.stet` reads what
  was saved before.
- `desk.stet` holds the plan and makes every change to it. `history.stet` keeps the steps for Undo,
  `unread.stet` the plans that couldn't be read, and `playback.stet` the monitor's place.
- `views/` draws all that, and `gestures.stet` follows the pointer. Read the top of `gestures.stet`
  before you add a control.
- `page_steps.tests` has the steps that the page tests share.

The page uses Stet's look, data table, sortable list, undo, dialogs, menus, tabs, toasts, tooltips,
shortcuts and icons. It leaves out four parts that might have fitted:

- It doesn't use `extra/panes`, because the three columns have to restack on a narrow screen.
- It doesn't use `extra/zoomable`, because the map's use is to show the whole match at once.
- It doesn't use `widgets/combobox`, because the longest list has 22 names, which a plain select
  handles.
- It doesn't use `filters`, because its conditions see one row, and can't express a milestone or a
  sequence.
