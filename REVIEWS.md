# Reviews

## 2027-01-09, at 62fbf3d

One small bug, and five things for the owner to decide.

### What was tried

All of it was on the built page, in Chromium.

- 134 random shifts, with moves, revisions, cold snaps, trips, reserves, sliders, Undo and reloads.
  Each move changed just its two totals, by the tonnes on its button, with one entry in the log.
  Reloads kept the shift, "what if" matched the real trip, and with the switch on "As advised"
  matched my own column. Nothing panicked.
- 484 plans from other random shifts, against the tests' own checks of sliders, homes and the half
  bar. All held. In about 60 more shifts, taking the reserve away never made a cut smaller.
- Every order at 14,400 t, with three 20-degree cold snaps, three trips and a full reserve, and then
  every order at 0. No press that was timed took a second.
- Double clicks in six window sizes and on a slowed processor, a stroke that ends off its chart, keys
  behind a dialog, odd text in both number fields, two tabs, full storage and a save cut short.

### Bugs

1. **A double click can make two moves, when the new plan offers the same tonnes again.**
   - Input: in a window of 1920 × 1080, start The long night with the switch off, and press "Adopt
     this plan" once. Run to Tue 16:00, and start the spare unit. Press "Send 2,127 t on Wednesday",
     and then "Send 1 t on Wednesday". Now double-click the button, which again reads "Send 1 t on
     Wednesday".
   - Right answer: one move, which leaves Tuesday at 9,671 t and Wednesday at 12,929 t. README.md says
     that a double click makes only one, and a move can't be undone.
   - What it did: two moves and two entries in the log, leaving 9,670 t and 12,930 t.
   - The offers that I saw come twice running were all of 12 t or less. In smaller windows the news
     strip grew with each move, and pushed the button out from under the second click.

### For the owner to decide

1. **A move can crowd out a buyer's later rise, and nobody is told.** The ticket says that a later
   change is added to the new total. README.md says that the buyer gets what the hours allow, and its
   open question has the first of these cases.
   - In the ticket's case 2, the buyer asks for 2,400 t more and gets 2,054 t. The log says only
     "revised from 10,600 t to 12,654 t", and the report says "Everyone was served".
   - In First frost, at Tue 00:00, set the border's flow to 0 for "Rest of today". At Tue 13:00, press
     "Send 3,600 t on Wednesday", and repair Crag when it trips. The buyer's 500 t at Wed 10:00 then
     vanishes: there's no news, and no entry in the log.

   Should the log give what was asked for, and should the report count what was refused?
2. **Late in a day, most of a cut can't be moved, though the next day has room.** In Moving target,
   untouched, at Tue 23:00, the cut is 2,050 t and Wednesday has room for 5,100 t. The button offers
   542 t, and the other 1,508 t stay a shortfall, since they were ordered for hours that have gone.
   The ticket names only the limit of 14,400 t. Should gas that's overdue be movable too?
3. **"One press" is often many, since each new plan cuts the same day by a few tonnes more.** In The
   long night with the switch on, and the spare unit at Tue 16:00, it takes four: 798, 6, 3 and 2 t.
   Or adopt only the first plan, trip Ashby at Tue 00:00 and start its spare unit. That takes ten:
   1,059, 10, 5, 4, 3, 3, 3, 2, 2 and 11 t. The ticket allows a new plan its own cuts, but each of
   these is another agreement with the buyer.
4. **A small move can bring a plainly worse plan than the one that it replaces,** if that one wasn't
   adopted. The last of those ten presses moves 11 t, and takes the power station's cuts from 3,970 t
   to 4,113 t. In a random shift, moving 9 t took them from 4,028 t to 4,386 t. The better plan can't
   be had back. README.md says only that a cut may not be the smallest possible.
5. **One press in an old tab replaces the shift that another saved, with no warning.** Open Moving
   target at Tue 18:00 in two tabs. In one, send the 1,300 t and run three hours. In the other, adopt
   the plan. Reload the first, and the move and the three hours are gone. README.md names this limit.
