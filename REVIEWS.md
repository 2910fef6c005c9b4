# Reviews

## 2027-01-09, at b3d1c34

One bug: Undo can lose deleted work sooner than the page promises. No wrong reel was found.

### Bug: Undo silently forgets a deletion after 200 more steps

- **Input.** On a first visit, open "Hat-trick" and press **Delete rule**. Press **Next match** 200
  times, to match 232. Press **Undo** until it's disabled. Don't reload or open another tab.
- **Right answer.** "Hat-trick" comes back. README.md says that work "can be undone until you
  reload, or until another tab changes anything", and gives no other limit.
- **What it did.** Undo stops at match 32 with six rules, and "Hat-trick" is gone for good, with no
  warning. After 199 presses it does come back. The arrows are the only way to another match, and
  the tickets speak of trying rules over 300 matches.
- **Another way there.** Add "Century", and agree to **Go back to the starter rules**, whose question
  says "You can undo this until you reload or work in another tab." Hold an arrow key on **Allowed
  length** to take it to 20:00, down to 0:30 and up again. Undo never gets back to "Century".

### For the owner to decide

Each was seen in match 32, from a first visit. The first four are gaps that README.md names.

1. **A filled reel can stay short.** Short, with only "Hat-trick" on and the slot filled, is 1:27 of
   3:00. The page says why, but the ticket deals seconds "until none is left".
2. **The cut list can ask for footage that may not exist.** Highlights, with only "The finish" on and
   the slot filled, is one clip that ends at 01:13:10. The last ball is dead at 01:07:23.
3. **A deletion can be lost by only looking.** Delete an edition, and click another edition in a
   second tab. Undo is then disabled in the first. In one tab, such a click also throws away Redo.
4. **Deleting an edition doesn't ask,** and the next one opens under the same button. So a double
   click on **Delete** removes both Highlights and Short.
5. **A hold can show a left-out ball's run-up.** Set Social to 6:00 with only "Wickets" on, leave out
   DEF 13.4, and fill the slot. The clip before it runs to 00:23:01, though the page's own replay
   of DEF 13.4 starts at 00:22:58. In that reel, DEF 19.6 is held 1:27 into the innings break.
6. **Leaving a ball out can cut picks that don't have it.** In Short, leaving out DEF 13.4 also loses
   the wickets at DEF 0.5 and 8.4, and three sixes come in. The hat-trick's other two wickets now
   count against the allowance of "Wickets", as the rules for shares say that they should.
7. **An edition's name has no limit.** With one of 240 Latin letters, or 80 Hindi ones, **Download the
   cut list** gave no file and no message. That was headless Chromium, and a desktop one may differ.

The starter editions are hardly touched by 1 and 2. By the model below, all three fill exactly in
all 999 matches, and no clip is held over 6 seconds.

### What was tried

All of it was on the built page in Chromium, unless it says "by the model".

- 250 random plans, with every kind of clause, shares, pins, left-out balls and holds, against a
  separate model. All 14,535 rows of the every-edition download agreed in their times, balls and
  rules, and so did the open edition's counts of clips and cuts.
- Two tabs, a frozen tab, the Back button, full storage, and damaged or hand-written saved plans.
- Odd numbers and names: Hindi digits, an input method, emoji, formulas, quotes and markup.
- Double clicks, drags, Undo and Redo, half-typed numbers, and shortcuts in menus and dialogs.
- Playing a filled reel, the match map, the ball-by-ball search and a phone's width.
- Size. With 13 ordinary rules, a step of the length slider takes under 50 ms. With **Cuts** open, it
  takes 1.7 s at 2,200 cuts and 12 s at 6,700, but that took 10 and 30 rules that pick every ball.

### What's called proved

Four slips were planted in a copy, and every claim was still proved: ignoring an edition's padding
limit, giving its reel the rules in reverse, giving every edition the first one's rows in the joint
download, and swapping the headings `source_in` and `source_out`. The tests caught each of them.

## 2027-01-09, second review, at 8c48d4b

Two small bugs, and neither changes a reel or loses work. No wrong pick, export or panic was found.
The code hasn't changed since the review above, so its bug and its questions are still open.

### Bug: the monitor plays the reel about 2% fast

- **Input.** On a first visit, open Social and turn on **Fill the slot**, which makes it 1:00. Set the
  speed to 1×, and time **Watch the reel** until the poster comes back.
- **Right answer.** 60 seconds. The page says 1:00, and the ticket's slots are exact.
- **What it did.** It took 58.9 seconds, at a steady 60 frames a second. Highlights, filled to 6:00,
  took 88.4 seconds at 4×, and not 90. So an editor with a stopwatch finds a full reel short.

### Bug: a number's refusal stays after a good number is entered

- **Input.** Open "Fifty up", and enter 1000 as its number, which is rightly refused. Then type 50
  and press Enter.
- **Right answer.** The refusal goes, since 50 is allowed and the rule has it.
- **What it did.** The field shows 50, and the page still says "Enter a whole number from 1 to 999."
  It also stays if the total is changed to "a partnership", whose number is 50 too.

### For the owner to decide

Each was seen in match 32. The first five start from a first visit.

1. **A double click on a rule can change it.** The second click lands on the editor that has just
   opened. In a window of 1440 by 900, one in the middle of "Three big hits" takes its run-on from
   6s to 5s, and Highlights from 5:59 to 5:56. One on "Sixes" sets its share to 55%. Both are saved.
2. **Scrolling on a phone can move a slider.** At 390 by 800, with emulated touch, a swipe up that
   starts on **Allowed length** scrolls the page, and also changes 6:00 to 14:30. Chromium does that
   with any slider, but here it's saved at once, for every match.
3. **The highlights list never names a milestone.** In Social's, Khatri's fifty reads only "KOM 14.5
   Khatri takes 1 off Baig to third man". Nothing in the list says that Ansari took a hat-trick.
4. **A dot on the match map can open its neighbour.** The dots overlap, so a click on the middle of
   the wicket at DEF 19.6 opens KOM 0.2. That's so for 15 of the 70 dots at 1440 pixels wide, and 32
   at 390. The details name the ball that was opened, and **Pin** and **Leave out** act on that one.
5. **"Player" picks more than its hint says.** The hint is "Facing, bowling or taking the catch", but
   D'Souza's clause picks the catch that he drops at DEF 2.1. Run outs and stumpings count too.
6. **A tab left open from before editions causes false alarms.** With one open, built from 4c03dc3,
   four changes in today's page and one in the old tab left four notices that "A saved plan couldn't
   be read". Today's page shows them, through a reload too, though its plan is whole.

### What was tried

All of it was on the built page in Chromium.

- All 999 matches, scored again from the page's own commentary by a separate scorer. Every total,
  result and dismissed batter's score agreed. So did all 29,850 picks of 11 rules, which covered
  seven milestones, hat-tricks, big hits, dot balls and "Bowler's revenge".
- 6,000 random clicks, keys and entries, with no error. At 885 points the rules, controls, clips, cuts
  and map were the same as a fresh load of the saved plan. In all 51 runs, Undo got back to the first
  plan and Redo to the last.
- Plans saved by five earlier versions, each built from its commit. Each loaded with no notice, and
  with the same clips. A tab left open on any of them didn't overwrite today's plan.
- Touch drags and swipes, blocked storage (the page works, and says that it can't save), the copied
  list, sorting **Ball by ball**, and typing a number while the reel plays.
- Six window sizes down to 320 pixels, with six editions and a long rule name. Every control outside
  the map could be reached.
