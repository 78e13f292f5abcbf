# Reviews

## 9 January 2027, of 64ff444

One bug was found, in the check on vehicles' names. No offer, time or shift differed from README.md's
rules. Everything below was seen on the released page, in Chromium, the only browser tried.

### Bug: two vehicles whose names differ only by a space can be handed in

- **Input.** In the example, under Vehicles, rename "Blue coach" to "Mini bus". The other is
  "Minibus". Open Application.
- **The right answer** is "Give each vehicle a name of its own, and list it only once", with
  printing and the CSV held back, as it is for "minibus". README.md says that an application can't be
  handed in while two vehicles have the same name, and that "Capitals and spacing don't make a name
  different". The port knows a vehicle only by its name, so the vehicle rule rests on this.
- **The page** says "Ready to hand in". On 4 May the CSV has "Minibus" leaving at 08:45 and "Mini
  bus" at 09:15 island time, on a tour of 3 h 50 min. "Coach 1" with "Coach1" passes too, and so does
  the number plate "AB12 CDE" with "AB12CDE".

### For the owner to decide

README.md allows each of these, but they could hurt an operator. The first five start from the example.

1. **"Rescue dates" can move a ship's promised time by far more than the limit, and doesn't say so.**
   Set the stay at Ember Crater to 20 and at Black Sand Cove to 0, and A to 10:00 ship time. Rescue
   with a limit of 1 minute. On 11 June, Halcyon Star's offer goes from 10:00 to 11:00 ship time, and
   its 44 seats are now shared with Marigold Queen. The notice is only "Set 1 own start and gained 1
   offer". Should the limit hold for every ship that's already served?
2. **A drive of 0 minutes is never marked.** Set the drive to Black Sand Cove to 0, as if it were
   next door to the vineyard, and remove the vineyard. The drive from Ember Crater is now 0 minutes,
   with no mark or notice, and the application is ready. The safety margin is worked out from that.
3. **A shared departure lists all its seats for both ships.** On 11 June the CSV has 44 seats in the
   Blue coach for each of two ships. Both are marked as shared, but nothing divides them.
4. **The smallest shift can hide a better one.** With A at 10:00 ship time, Marigold Queen on 11 June
   "Fits as an own start", which loses Halcyon Star, so "Rescue dates" leaves it even at 480. An own
   start of 09:15 serves both.
5. **The overlap warning doesn't look across a day's two ships.** Put A and C on the ship's clock in
   the Blue coach, with C at 13:25. There's no warning, though on 11 June C's tour for Halcyon Star
   overlaps A's for Marigold Queen. It's rightly not offered.
6. **On the ship's clock, the shift given for the season isn't always the smallest,** since only own
   starts are searched. In one generated application a visit on 11 June "Fits 52 min later", and moving
   the usual start by 10 minutes rescued it.
7. **Hours from the night before don't count.** A stop that's open from 15:00 until 13:00 the next day
   "isn't open yet" in the morning, and the visit gets "No start time fits".
8. **Two tabs that save in the same millisecond lose a change,** in 10 tries out of 10. It took a script
   to do that.

### What else was tried

- A separate model, written for this review, against the page on 210 generated applications with both
  clocks, exceptions and overnight hours. It agreed on every offer and its times, each shift with its
  gains and losses, the totals, and the 78 CSVs that could be downloaded. "Rescue dates" lost no offer
  and no exception.
- About 700 random clicks, entries and undos. Whenever no dialog was open, the page matched another
  browser that had opened a copy.
- Half-typed times, odd numbers, and names with quotes, emoji, markup and formulas. Files that were
  empty, cut short or doubled. Replacing work and getting it back, reloading, and a second tab's
  changes under an open timetable.
- Twelve stops, vehicles and departures, where no step took a second. A phone's width, and printing
  from dark mode.

## 9 January 2027, a second review, of 8e12585

The code is the same as in the review above, so its bug is still open. This one looked at the
keyboard, dragging, storage, older versions and paper, and found one more. Everything was seen on the
released page, in Chromium, the only browser tried.

### Bug: Ctrl+Z turns an entry of 30 minutes into 3, and the application is ready with it

- **Input.** In the example, replace the 25 in Black Sand Cove's "Drive here" by typing 30. Press
  Tab, and then Ctrl+Z.
- **The right answer** is 25, which the Undo button gives, and so does Ctrl+Z once the focus is on a
  button. The operator never entered a drive of 3 minutes, and the safety margin rests on the drives.
  In the same browser, the same keys bring back the whole old number in a plain number field.
- **The page** sets the drive to 3 minutes and saves it, with no notice. It says "Ready to hand in",
  with 50 offers, where 25 minutes gives 46 and 30 gives 39. The CSV offers C to Marigold Queen on 13
  May, which with a drive of 30 "Misses the safety margin by 30 min". A second Ctrl+Z does reach 25.
- **It also happens when Ctrl+Z is meant for a later change.** Type 50 in "Drive back", click "Add a
  stop", and press Ctrl+Z. The new stop should go, and the drive stay at 50. Instead the stop stays,
  the drive back becomes 5 minutes, and its "Check this drive" mark is cleared. Once the stop is named
  the application is ready, though nobody has checked that drive (rule 4). In the same way, "Add a
  vehicle" and Ctrl+Z turn 50 seats that were just typed into 5. Ctrl+Z after typing an opening time
  keeps that time, and cuts the drive that was typed before it.

### For the owner to decide

Each starts from the example.

1. **Unticking "Has opening hours" and ticking it again replaces the hours.** A double click does it.
   The vineyard goes from 10:00–16:00 and shut on Mondays to 09:00–17:00 every day, with no notice,
   and the CSV offers all three departures on Monday 24 May.
2. **A time that's been cleared stays blank, while the old one is still used.** Delete the hour of the
   vineyard's "Closes", and go on to another field. The hour stays empty, and the season is planned
   with 16:00. A number that's refused is put back, with a notice.
3. **The browser's own Print isn't held back.** Remove the vineyard, which marks a drive, and open
   Application. Its print layout has every offer and the line to sign. The only warning is "Incomplete"
   at the top, and nothing says which drive is unchecked.
4. **The CSV has no byte-order mark.** A vehicle named "Ônibus São João" is written as plain UTF-8.
   `stet doc csv.Writer.for_people` says that Excel then shows such letters wrongly. There was no Excel
   here to try.
5. **A mark is cleared by stepping the number up and down again.** Remove the vineyard, and press the
   up and then the down arrow in the marked drive. It's 25 minutes as before, with no mark.

For whoever mends the first review's bug: "Bus" also passes beside "Bus" with a zero-width space after
it, which looks exactly the same.

### What else was tried, and held

- Moving stops by mouse and by keyboard, and cancelling a move. Dragging the chart past its end, and
  swiping over it with a finger. Double clicks and a second Enter on the buttons that remove, add or
  rescue. Undoing and redoing 200 steps.
- Sorting and filtering the visits, and then opening a timetable and making an exception in it.
- Three earlier versions of the page, built from the history. Their saved work and their copies opened
  with the same scores, and an old tab that was left open didn't erase the new page's work.
- Storage that was full or blocked, and a second tab that saved meanwhile. Back and reload from each
  part of the form. Time zones 21 hours or more apart, which gave the same application and CSV.
- Files with a byte-order mark, in UTF-16, with times out of range, nested in another file, and opened
  twice.
- A PDF on A4, and a tablet's width. The one blemish is that "Not offered at 9 visits" can end a page,
  with its table on the next.
