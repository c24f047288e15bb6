# Reviews

## 2027-01-09, at 62fbf3d

One small bug, and five things for the owner to decide.

### What was tried

All of it was on the built page, in Chromium.

- 134 random shifts, with moves, revisions, cold snaps, trips, reserves, sliders, Undo and reloads.
  Each move changed just its two totals, by the tonnes on its button, with one entry in the log.
  Reloads kept the shift, "what if" matched the real trip, and with the switch on "As advised"
  matched my own column. Nothing panicked.
- 484 plans from other random shifts, against the tests' own checks of sliders, homes and the half
  bar. All held. In about 60 more shifts, taking the reserve away never made a cut smaller.
- Every order at 14,400 t, with three 20-degree cold snaps, three trips and a full reserve, and then
  every order at 0. No press that was timed took a second.
- Double clicks in six window sizes and on a slowed processor, a stroke that ends off its chart, keys
  behind a dialog, odd text in both number fields, two tabs, full storage and a save cut short.

### Bugs

1. **A double click can make two moves, when the new plan offers the same tonnes again.**
   - Input: in a window of 1920 × 1080, start The long night with the switch off, and press "Adopt
     this plan" once. Run to Tue 16:00, and start the spare unit. Press "Send 2,127 t on Wednesday",
     and then "Send 1 t on Wednesday". Now double-click the button, which again reads "Send 1 t on
     Wednesday".
   - Right answer: one move, which leaves Tuesday at 9,671 t and Wednesday at 12,929 t. README.md says
     that a double click makes only one, and a move can't be undone.
   - What it did: two moves and two entries in the log, leaving 9,670 t and 12,930 t.
   - The offers that I saw come twice running were all of 12 t or less. In smaller windows the news
     strip grew with each move, and pushed the button out from under the second click.

### For the owner to decide

1. **A move can crowd out a buyer's later rise, and nobody is told.** The ticket says that a later
   change is added to the new total. README.md says that the buyer gets what the hours allow, and its
   open question has the first of these cases.
   - In the ticket's case 2, the buyer asks for 2,400 t more and gets 2,054 t. The log says only
     "revised from 10,600 t to 12,654 t", and the report says "Everyone was served".
   - In First frost, at Tue 00:00, set the border's flow to 0 for "Rest of today". At Tue 13:00, press
     "Send 3,600 t on Wednesday", and repair Crag when it trips. The buyer's 500 t at Wed 10:00 then
     vanishes: there's no news, and no entry in the log.

   Should the log give what was asked for, and should the report count what was refused?
2. **Late in a day, most of a cut can't be moved, though the next day has room.** In Moving target,
   untouched, at Tue 23:00, the cut is 2,050 t and Wednesday has room for 5,100 t. The button offers
   542 t, and the other 1,508 t stay a shortfall, since they were ordered for hours that have gone.
   The ticket names only the limit of 14,400 t. Should gas that's overdue be movable too?
3. **"One press" is often many, since each new plan cuts the same day by a few tonnes more.** In The
   long night with the switch on, and the spare unit at Tue 16:00, it takes four: 798, 6, 3 and 2 t.
   Or adopt only the first plan, trip Ashby at Tue 00:00 and start its spare unit. That takes ten:
   1,059, 10, 5, 4, 3, 3, 3, 2, 2 and 11 t. The ticket allows a new plan its own cuts, but each of
   these is another agreement with the buyer.
4. **A small move can bring a plainly worse plan than the one that it replaces,** if that one wasn't
   adopted. The last of those ten presses moves 11 t, and takes the power station's cuts from 3,970 t
   to 4,113 t. In a random shift, moving 9 t took them from 4,028 t to 4,386 t. The better plan can't
   be had back. README.md says only that a cut may not be the smallest possible.
5. **One press in an old tab replaces the shift that another saved, with no warning.** Open Moving
   target at Tue 18:00 in two tabs. In one, send the 1,300 t and run three hours. In the other, adopt
   the plan. Reload the first, and the move and the three hours are gone. README.md names this limit.

## 2027-01-09, a second review, at 287af54

Two bugs, both on a touch screen, and five small things for the owner to decide. The code is the same
as in the review above, whose findings aren't repeated here.

### What was tried

All of it was on the released page, in Chromium. Touch was Chromium's emulation, not a real phone.

- 94 random shifts, beside a model of the line written again in another language. In 3,624 states,
  the gas balance matched to the kilogram, and the plan's cuts to the tonne. So did 1,272 lists of
  hours under the reserve, and the figures beside 299 fixes. None of 570 reloads changed the plan's
  weighted shortfall by more than 3% or 30, whichever is larger. Nothing panicked.
- A separate search for smaller cuts, from about 1,000 of those plans and from the four fixed shifts.
- 16 saves made by four earlier versions of the page. Each came back with the same hour, log and gas.
- Swipes, pinches and double taps, and double clicks on the fixes, "Adopt this plan" and a cold snap.
- Enter held on a button, shortcut letters in the drop-down lists, a dialog opened during a stroke,
  Back, storage that's blocked, a server that goes away after loading, and 39 quick "what if"
  questions. All of those held.

### Bugs

1. **On a phone, scrolling the page from a slider changes the schedule, and turns the switch off.**
   - Input: on a touch screen of 390 × 844, start First frost and turn on "Adopt new plans for me".
     Scroll down to "Your schedule". Put a finger on the track of "Border flow", a quarter of the way
     along, and swipe straight up to go on scrolling.
   - Right answer: the page scrolls, and nothing else changes. That's what the same swipe does on the
     chart just below, and the tests say "a touch that turns into a scroll leaves no mark". The five
     sliders span most of the screen's width, and have to be passed to reach the reserve or the log.
   - What it did: the page scrolled, and the border's flow went from 467 to 141 t/h for the rest of
     the day. Monday went from all served to 7,416 t short, and the switch went off, so no plan puts
     that right unasked. The slider scrolls away, and the switch is out of sight. Undo brings back
     the hours still to come, but not the switch. "Ashby load" did the same, and went to 24%.
2. **With two stations tripped, a double tap on a fix orders it for both.**
   - Input: on the same screen, start First frost, and trip Ashby and Crag in "Make trouble". Scroll
     to the top, where it says "Ashby has stopped", and double-tap "Repair the main unit".
   - Right answer: Ashby's repair is ordered, and the console asks about Crag. Each trip is its own
     choice, with its own figures, and a fix can't be changed or undone.
   - What it did: it logged "Ashby: stopped until Mon 05:00" and "Crag: stopped until Mon 05:00". The
     question about Crag was answered before it could be read.
   - It depends on where the button lands after the first tap. I also saw it at 820 × 1180, and with
     a mouse at 390 × 800, on either fix. I didn't see it in windows 1,024 or more wide.

### For the owner to decide

1. **"Must reduce" can name twice the cut that's needed, or one that isn't needed at all.** README.md
   says that a cut may not be the smallest possible, but not by how much. The page itself gave each
   of these figures, once it had the better schedule. In the first two, that schedule runs sections
   at their lowest pressures, but saves more than the fifth for which README.md spends the half bar.
   - In Moving target, adopt the first plan, and at Mon 10:00 trip Ashby and repair it. The plan cuts
     the power station by 432 t, where 216 t is enough. Two sliders get to 327 t: adopt the plan, set
     Brook to 100% for "Rest of today", and the power supply to 100% for "3 hours".
   - In Tired machines with the switch on and both repairs, at Tue 05:00, it cuts the power station by
     1,013 t, where 728 t is enough.
   - With both spare units instead, at Tue 19:00, it cuts it by 54 t, though everyone can be served.
2. **An order that the meter could pass is refused, and the meter is given as the reason.** In First
   frost, set the border's flow to 600 t/h, and run to Mon 08:00, when 4,523 t has crossed. A total of
   14,000 t gets "It can't be over 13,200 t, as a meter passes 600 t/h at most", though the 16 hours
   left could bring it to 14,123 t. Should gas that has been sent early count towards that limit?
3. **Two more slips of the hand change the shift.** A double click on "Send the forecast" sends two
   cold snaps, which can't be undone. A pinch on a chart of your schedule doesn't zoom: it draws on
   the chart, and turns the switch off.
4. **Dropping a reserve doesn't always save the fuel that it was said to cost.** In The long night,
   adopt the first plan, set a reserve of 2,500 t, run to Mon 10:00 and adopt again. "It burns 26 t
   more fuel than a plan with no reserve." Set the reserve to 0, and the same schedule stands as the
   plan. That was the only gap of over 25 t in 122 tries.
5. **The weather stops at −30 °C, and neither README.md nor "How it works" says so.** In The long
   night at Tue 17:00, send two 20-degree cold snaps with no notice. The log has "20 °C colder" for
   both, but the second leaves the night at −30 °C, where the first had put it.
