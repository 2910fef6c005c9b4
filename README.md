# Stumps

A cricket highlight rule builder. An editor writes rules such as "a batter's score reaches 50" or
"three big hits running". The page tries them on every ball of an invented Twenty20 match, fits the
clips into a reel of limited length, plays it, and explains each inclusion and each cut.

It's written in Stet and runs in the browser, with no server. Stet's pages are experimental, and
this one has only been tried in Chromium.

    stet run --watch    # serves it at http://127.0.0.1:8080
    stet prove          # proves the claims
    stet test           # runs the tests

## Using it

- **Rules**, on the left, fill the reel from the top. Drag one to change its priority, or click it
  to edit its clauses, its lead-in and its run-on. **Add rule** has ready-made ones.
- **Allowed length** sets the limit, and **Watch the reel** plays it. There's no real footage, so
  each ball is acted out from the record.
- **Clips** and **Cuts** give the reason for every decision. Click a ball there, on the **Match
  map** or in **Ball by ball** to watch it, see what each clause made of it, pin it or leave it
  out.
- The arrows by the score try the same rules on other matches. **Export** gives the highlights list,
  or a cut list as CSV. Your work is saved in the browser and can be undone, and `?` lists the keys.

## The rules that it keeps

These are proved, for any match and any rules:

- **A milestone fires once,** on the ball that takes a total to its number or past it, and nobody
  who gets there is missed. A rule that requires one picks at most one ball for each batter, bowler,
  partnership, innings or over. What each ball adds to a total, and whose total that is, are only
  tested. (`cricket/tally.stet`, `rules/rule.stet`)
- **Clips are in match order, and no second of footage is in two of them.** (`reel/footage.stet`)
- **The reel never exceeds its allowed length,** even for a pin. (`reel/reel.stet`)
- **The reel has all the footage of each pick that's said to be in, and no other.** A pick that's
  cut for lack of room couldn't be added to the finished reel. (`reel/highlights.stet`)
- **A pick that's offered to the reel gets in exactly when it fits beside those kept before it,**
  and the seconds that it needed and that were left are counted correctly. Offering the picks in
  order of priority, holding back those that were left out, and choosing the balls that each one
  shows are only tested. (`reel/reel.stet`)

The proofs are about calls that return, and don't rule out a panic.

The rest is only tested: the other kinds of clause (sequences also against a plain model), the
invented matches, pins and leaving out, the wording of the explanations, playback, exports, saving
and undo, and all that the page draws. The animation is checked only for where the ball and the
batters end up, and when the stumps break.

## Where the brief was silent

- A big hit is a four or a six. A wide doesn't break a run, and the innings break does. A fourth hit
  running is picked too, and shares the footage that it has in common with the first three.
- A sequence shows all of its balls or none, so leaving one of them out cuts the whole pick.
- A pick that doesn't fit is cut and never trimmed, and a shorter one of lower priority may then
  take the room. A pick only pays for the seconds that the reel doesn't have yet.
- Lead-in and run-on go up to 10 seconds each. That's the shortest gap between two balls, so a clip
  never starts or ends in the middle of one.
- A situation, such as the runs needed, is judged as the bowler runs in.
- A run out counts for the team, and not for the bowler or toward a hat-trick.
- The rules and the length apply to every match, while pins belong to one. A tie has no super over.

## The code

It's all in `site/src`. `cricket/` has the match, `rules/` picks from it, `reel/` fits the picks
together and `replay/` acts them out, and none of those has any state. `desk.stet` and
`playback.stet` hold the state, and `views/` draws it.

The page uses Stet's look, data table, sortable list, undo, dialogs, menus, tabs, toasts, tooltips,
shortcuts and icons. It leaves out four parts that might have fitted:

- `extra/panes`, because the three columns have to restack on a narrow screen.
- `extra/zoomable`, because the map's use is to show the whole match at once.
- `widgets/combobox`, because the longest list has 22 names, which a plain select handles.
- `filters`, because its conditions see one row, and can't express a milestone or a sequence.
