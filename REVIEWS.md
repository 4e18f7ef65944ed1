# Reviews

## 9 January 2027, at 5b5f5e3

One bug was found. “The house” below is the project that TICKET.md's cases start from.

### Bug: a double click on a dialog's button paints a link that nobody pointed at

**Input.** In Chromium at 1440 × 900, with the Medium brush and Untangled, as the page opens, take
the house with Survey booked for 18 January 2027. Open Survey's booking, and double-click the middle
of Clear booking. Gaps of 30, 120, 250 and 450 ms between the clicks all do it.

**Right answer.** The booking goes, and the brief is as it was before the booking, finishing on
26 Jan 2027. A single click does that. The ticket says that bookings never change the working order,
boxes, stages or which links are assumed, and the grid was hidden when the double click began.

**What it did.** It cleared the booking, and also saved a new medium link, “Services needs Permit”,
with no notice. Permit joined the loop, two stages became one, and the brief gained “Services starts
without Permit”. It told the client “It finishes on 21 Jan 2027”, three working days early. Undo
takes the link out, if it's noticed, but a finish that moves is just what one expects of a booking.

Other buttons do it too, depending on the window's size. With the Lakeside library example, starting
on 9 January 2027, whose finish is 24 May 2027:

| Window | Double-click | The link that it gained |
|-|-|-|
| 1920 × 1080 | Save, booking Site survey for 11 Jan 2027 | Daylight study needs Cost plan |
| 1440 × 900 | Cancel, in that dialog | Daylight study needs Cost plan |
| 1440 × 900 | Cancel, in “Replace the open project?” | Facade needs Planning permit |
| 1920 × 1080 | Replace, opening a retitled copy of its file | Foundations needs Planning permit |

In the first two, five assumptions became six, and the finish became 13 May 2027.

### For the owner to decide

README.md gives each of these, so they aren't counted as bugs. Each was tried, and could hurt.

1. **Should spare days and delay warn of a booking that they'd break?** In the house, book Permit
   for 21 January and Survey for 15 February 2027. The brief gives Structure “15 days spare”, and
   both assumptions “0 days of delay”. Yet one more day of Structure makes Permit miss its booking.
2. **Should the brief's summary mention a missed booking?** Book Permit for 18 January 2027. It's
   put on the 21st, which the other firm hasn't agreed to, and the summary still says only “It
   finishes on 26 Jan 2027.” The one sign in the brief is the end of its very last line.
3. **Should an impossible start date keep the one from before,** as one that's out of range does?
   Start on 31 March 2027, type 04 for the month, and leave the field. The page says that the date
   is invalid, but the old one has gone too, so every booking stops counting. Undo brings it back.
4. **Should a large loop say that its assumptions may not be the fewest or weakest?** One grid of 80
   tasks and 333 links, listed in six orders, got 62 to 72 assumptions, costing 145 to 166. One of
   20 tasks cost 34 or 36, and one of 40 had 15 to 17 ruled-out links left unresolved.
5. **Should an older version of the page refuse to save over bookings?** With the version from
   before bookings, one keystroke in the title dropped them, with no notice.

### What else was tried, and held

All of it was in Chromium, on the page that `stet run` serves.

- 300 drawn projects of up to 23 tasks, with 664 bookings, in three time zones, against a model
  written for this review. The boxes, the assumptions, the finish, each risk, and each line of the
  Schedule tab and the brief agreed. The starts included weekends, a leap February and late 2099.
- Dates typed key by key: over an old one, 31 February, a two-digit year, 1999 and half deleted.
- A reload, a download opened again, a replaced project or a removed task brought back by Undo, two
  tabs booking at once, full storage, and a save that's cut short.
- Project files that are cut short, out of range, or have a repeated link, a huge id or a bad last
  order. CSV files with semicolons, tabs, short rows, numbered tasks and a line break in a name.
- A booking for 31 December 2099 on a screen 360 wide, and 80 tasks of 999 days. With a full grid,
  the page took 7 to 10 s to load, and the brief about 2 s to open.
