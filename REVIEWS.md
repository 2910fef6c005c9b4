# Reviews

## 2027-01-09, at b3d1c34

One bug: Undo can lose deleted work sooner than the page promises. No wrong reel was found.

### Bug: Undo silently forgets a deletion after 200 more steps

- **Input.** On a first visit, open "Hat-trick" and press **Delete rule**. Press **Next match** 200
  times, to match 232. Press **Undo** until it's disabled. Don't reload or open another tab.
- **Right answer.** "Hat-trick" comes back. README.md says that work "can be undone until you
  reload, or until another tab changes anything", and gives no other limit.
- **What it did.** Undo stops at match 32 with six rules, and "Hat-trick" is gone for good, with no
  warning. After 199 presses it does come back. The arrows are the only way to another match, and
  the tickets speak of trying rules over 300 matches.
- **Another way there.** Add "Century", and agree to **Go back to the starter rules**, whose question
  says "You can undo this until you reload or work in another tab." Hold an arrow key on **Allowed
  length** to take it to 20:00, down to 0:30 and up again. Undo never gets back to "Century".

### For the owner to decide

Each was seen in match 32, from a first visit. The first four are gaps that README.md names.

1. **A filled reel can stay short.** Short, with only "Hat-trick" on and the slot filled, is 1:27 of
   3:00. The page says why, but the ticket deals seconds "until none is left".
2. **The cut list can ask for footage that may not exist.** Highlights, with only "The finish" on and
   the slot filled, is one clip that ends at 01:13:10. The last ball is dead at 01:07:23.
3. **A deletion can be lost by only looking.** Delete an edition, and click another edition in a
   second tab. Undo is then disabled in the first. In one tab, such a click also throws away Redo.
4. **Deleting an edition doesn't ask,** and the next one opens under the same button. So a double
   click on **Delete** removes both Highlights and Short.
5. **A hold can show a left-out ball's run-up.** Set Social to 6:00 with only "Wickets" on, leave out
   DEF 13.4, and fill the slot. The clip before it runs to 00:23:01, though the page's own replay
   of DEF 13.4 starts at 00:22:58. In that reel, DEF 19.6 is held 1:27 into the innings break.
6. **Leaving a ball out can cut picks that don't have it.** In Short, leaving out DEF 13.4 also loses
   the wickets at DEF 0.5 and 8.4, and three sixes come in. The hat-trick's other two wickets now
   count against the allowance of "Wickets", as the rules for shares say that they should.
7. **An edition's name has no limit.** With one of 240 Latin letters, or 80 Hindi ones, **Download the
   cut list** gave no file and no message. That was headless Chromium, and a desktop one may differ.

The starter editions are hardly touched by 1 and 2. By the model below, all three fill exactly in
all 999 matches, and no clip is held over 6 seconds.

### What was tried

All of it was on the built page in Chromium, unless it says "by the model".

- 250 random plans, with every kind of clause, shares, pins, left-out balls and holds, against a
  separate model. All 14,535 rows of the every-edition download agreed in their times, balls and
  rules, and so did the open edition's counts of clips and cuts.
- Two tabs, a frozen tab, the Back button, full storage, and damaged or hand-written saved plans.
- Odd numbers and names: Hindi digits, an input method, emoji, formulas, quotes and markup.
- Double clicks, drags, Undo and Redo, half-typed numbers, and shortcuts in menus and dialogs.
- Playing a filled reel, the match map, the ball-by-ball search and a phone's width.
- Size. With 13 ordinary rules, a step of the length slider takes under 50 ms. With **Cuts** open, it
  takes 1.7 s at 2,200 cuts and 12 s at 6,700, but that took 10 and 30 rules that pick every ball.

### What's called proved

Four slips were planted in a copy, and every claim was still proved: ignoring an edition's padding
limit, giving its reel the rules in reverse, giving every edition the first one's rows in the joint
download, and swapping the headings `source_in` and `source_out`. The tests caught each of them.
