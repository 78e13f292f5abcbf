# Reviews

## 9 January 2027, of 64ff444

One bug was found, in the check on vehicles' names. No offer, time or shift differed from README.md's
rules. Everything below was seen on the released page, in Chromium, the only browser tried.

### Bug: two vehicles whose names differ only by a space can be handed in

- **Input.** In the example, under Vehicles, rename "Blue coach" to "Mini bus". The other is
  "Minibus". Open Application.
- **The right answer** is "Give each vehicle a name of its own, and list it only once", with
  printing and the CSV held back, as it is for "minibus". README.md says that an application can't be
  handed in while two vehicles have the same name, and that "Capitals and spacing don't make a name
  different". The port knows a vehicle only by its name, so the vehicle rule rests on this.
- **The page** says "Ready to hand in". On 4 May the CSV has "Minibus" leaving at 08:45 and "Mini
  bus" at 09:15 island time, on a tour of 3 h 50 min. "Coach 1" with "Coach1" passes too, and so does
  the number plate "AB12 CDE" with "AB12CDE".

### For the owner to decide

README.md allows each of these, but they could hurt an operator. The first five start from the example.

1. **"Rescue dates" can move a ship's promised time by far more than the limit, and doesn't say so.**
   Set the stay at Ember Crater to 20 and at Black Sand Cove to 0, and A to 10:00 ship time. Rescue
   with a limit of 1 minute. On 11 June, Halcyon Star's offer goes from 10:00 to 11:00 ship time, and
   its 44 seats are now shared with Marigold Queen. The notice is only "Set 1 own start and gained 1
   offer". Should the limit hold for every ship that's already served?
2. **A drive of 0 minutes is never marked.** Set the drive to Black Sand Cove to 0, as if it were
   next door to the vineyard, and remove the vineyard. The drive from Ember Crater is now 0 minutes,
   with no mark or notice, and the application is ready. The safety margin is worked out from that.
3. **A shared departure lists all its seats for both ships.** On 11 June the CSV has 44 seats in the
   Blue coach for each of two ships. Both are marked as shared, but nothing divides them.
4. **The smallest shift can hide a better one.** With A at 10:00 ship time, Marigold Queen on 11 June
   "Fits as an own start", which loses Halcyon Star, so "Rescue dates" leaves it even at 480. An own
   start of 09:15 serves both.
5. **The overlap warning doesn't look across a day's two ships.** Put A and C on the ship's clock in
   the Blue coach, with C at 13:25. There's no warning, though on 11 June C's tour for Halcyon Star
   overlaps A's for Marigold Queen. It's rightly not offered.
6. **On the ship's clock, the shift given for the season isn't always the smallest,** since only own
   starts are searched. In one generated application a visit on 11 June "Fits 52 min later", and moving
   the usual start by 10 minutes rescued it.
7. **Hours from the night before don't count.** A stop that's open from 15:00 until 13:00 the next day
   "isn't open yet" in the morning, and the visit gets "No start time fits".
8. **Two tabs that save in the same millisecond lose a change,** in 10 tries out of 10. It took a script
   to do that.

### What else was tried

- A separate model, written for this review, against the page on 210 generated applications with both
  clocks, exceptions and overnight hours. It agreed on every offer and its times, each shift with its
  gains and losses, the totals, and the 78 CSVs that could be downloaded. "Rescue dates" lost no offer
  and no exception.
- About 700 random clicks, entries and undos. Whenever no dialog was open, the page matched another
  browser that had opened a copy.
- Half-typed times, odd numbers, and names with quotes, emoji, markup and formulas. Files that were
  empty, cut short or doubled. Replacing work and getting it back, reloading, and a second tab's
  changes under an open timetable.
- Twelve stops, vehicles and departures, where no step took a second. A phone's width, and printing
  from dark mode.
