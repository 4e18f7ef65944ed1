# Reviews

The bugs below have been fixed, and the owner has settled each question as the page stands.

## 9 January 2027, at 5b5f5e3

One bug was found. “The house” below is the project that TICKET.md's cases start from.

### Bug: a double click on a dialog's button paints a link that nobody pointed at

**Input.** In Chromium at 1440 × 900, with the Medium brush and Untangled, as the page opens, take
the house with Survey booked for 18 January 2027. Open Survey's booking, and double-click the middle
of Clear booking. Gaps of 30, 120, 250 and 450 ms between the clicks all do it.

**Right answer.** The booking goes, and the brief is as it was before the booking, finishing on
26 Jan 2027. A single click does that. The ticket says that bookings never change the working order,
boxes, stages or which links are assumed, and the grid was hidden when the double click began.

**What it did.** It cleared the booking, and also saved a new medium link, “Services needs Permit”,
with no notice. Permit joined the loop, two stages became one, and the brief gained “Services starts
without Permit”. It told the client “It finishes on 21 Jan 2027”, three working days early. Undo
takes the link out, if it's noticed, but a finish that moves is just what one expects of a booking.

Other buttons do it too, depending on the window's size. With the Lakeside library example, starting
on 9 January 2027, whose finish is 24 May 2027:

| Window | Double-click | The link that it gained |
|-|-|-|
| 1920 × 1080 | Save, booking Site survey for 11 Jan 2027 | Daylight study needs Cost plan |
| 1440 × 900 | Cancel, in that dialog | Daylight study needs Cost plan |
| 1440 × 900 | Cancel, in “Replace the open project?” | Facade needs Planning permit |
| 1920 × 1080 | Replace, opening a retitled copy of its file | Foundations needs Planning permit |

In the first two, five assumptions became six, and the finish became 13 May 2027.

### For the owner to decide

README.md gives each of these, so they aren't counted as bugs. Each was tried, and could hurt.

1. **Should spare days and delay warn of a booking that they'd break?** In the house, book Permit
   for 21 January and Survey for 15 February 2027. The brief gives Structure “15 days spare”, and
   both assumptions “0 days of delay”. Yet one more day of Structure makes Permit miss its booking.
2. **Should the brief's summary mention a missed booking?** Book Permit for 18 January 2027. It's
   put on the 21st, which the other firm hasn't agreed to, and the summary still says only “It
   finishes on 26 Jan 2027.” The one sign in the brief is the end of its very last line.
3. **Should an impossible start date keep the one from before,** as one that's out of range does?
   Start on 31 March 2027, type 04 for the month, and leave the field. The page says that the date
   is invalid, but the old one has gone too, so every booking stops counting. Undo brings it back.
4. **Should a large loop say that its assumptions may not be the fewest or weakest?** One grid of 80
   tasks and 333 links, listed in six orders, got 62 to 72 assumptions, costing 145 to 166. One of
   20 tasks cost 34 or 36, and one of 40 had 15 to 17 ruled-out links left unresolved.
5. **Should an older version of the page refuse to save over bookings?** With the version from
   before bookings, one keystroke in the title dropped them, with no notice.

### What else was tried, and held

All of it was in Chromium, on the page that `stet run` serves.

- 300 drawn projects of up to 23 tasks, with 664 bookings, in three time zones, against a model
  written for this review. The boxes, the assumptions, the finish, each risk, and each line of the
  Schedule tab and the brief agreed. The starts included weekends, a leap February and late 2099.
- Dates typed key by key: over an old one, 31 February, a two-digit year, 1999 and half deleted.
- A reload, a download opened again, a replaced project or a removed task brought back by Undo, two
  tabs booking at once, full storage, and a save that's cut short.
- Project files that are cut short, out of range, or have a repeated link, a huge id or a bad last
  order. CSV files with semicolons, tabs, short rows, numbered tasks and a line break in a name.
- A booking for 31 December 2099 on a screen 360 wide, and 80 tasks of 999 days. With a full grid,
  the page took 7 to 10 s to load, and the brief about 2 s to open.

## 9 January 2027, a second review, at d3a38cd

This looked where the first didn't: touch, other scripts, printing, the keys and long runs of edits.
Four bugs were found, and the last two are small. “The library” is the example that opens first.

### Bug 1: a touch that only stops a scroll paints or clears a link

**Input.** Open the library at 390 × 844, with touch. Flick up from (250, 600) to (250, 450), and
0.2 s later, while the page still coasts, stop it with a touch at (250, 200), as one does on any
phone. This was Chromium's touch emulation, and not a real phone.

**Right answer.** The scroll stops, and the project is as it was, as it is after the flick alone.
README.md says that “a tap paints and a drag scrolls”. Chromium doesn't count this touch as a tap,
and sends no click for it. Nobody can aim at a cell that's moving, which is why a press paints
nothing while the rows slide.

**What it did.** It cleared “Structural grid needs Stairs and lifts”, and saved that, with no notice.
The brief's finish went from day 96 to day 90. Which cell is hit depends on the timing. Other tries,
0.05 to 0.12 s after a flick, made a weak link medium, or added “Site survey needs Facade”, which
made three loops two and five assumptions six. A sideways flick of the grid does it too, and so did
three tries of three in a grid of 80 tasks. Undo mends it, if it's noticed.

Also, a tap that slips 2 px across the line between two cells paints both. At that size, one tap
added both “Floor plans needs Ground report” and “Fire strategy needs Ground report”.

### Bug 2: with Hebrew or Arabic names, the brief draws a loop's work order backward

**Input.** In the house, rename Layout, Structure and Services to תכנון, שלד and מערכות. Open the
brief, and read Stage 1 of its work order.

**Right answer.** The arrows lead from Layout to Structure to Services, which is the working order.
The work order is what SPEC.md says the page is for, and a name may be in any script.

**What it did.** The table has the English for each name, so that it reads the same in any viewer.

| Names that are in Hebrew | As drawn, from left to right |
|-|-|
| None | Layout → Structure → Services |
| All three | Services → Structure → Layout |
| Structure and Services | Layout → Services → Structure |

The arrows still point right, so the client is told to do the loop's last task first. Arabic names do
the same, and so does the print layout. The Schedule section is garbled too: “Layout: 11 Jan 2027 to
13 Jan 2027” is drawn as “11 :Layout Jan 2027 to 13 Jan 2027”. The characters are in the right order
in the page's text, so this has to be seen in a picture, or by where each name is on the screen.

### Bug 3: a CSV file can join the wrong tasks, if two names differ only in case

**Input.** Open this, whose first two rows are in another order than its columns:

    ,Review,review,Build
    review,,,
    Review,,,
    Build,3,,

**Right answer.** It's refused, as it is with “Check” in place of “review”, or else Build needs
“Review”. README.md says that “Review” and “review” are different, and that the orders must match.

**What it did.** It opened with no notice, and Build needs “review”.

### Bug 4: two names that are drawn alike get no numbers, if one has an invisible character

**Input.** In a blank project, paste “Review” twice, the second with a zero-width space (U+200B)
after it, as text from a web page can have. Paint each as needing the other, and open the brief.

**Right answer.** “Review (2) starts without Review (1)”, as it is without that character.
README.md says that “Names are the same if they're drawn alike”.

**What it did.** “Review starts without Review”, and “If it's wrong, revisit Review, Review.” A soft
hyphen (U+00AD) or a left-to-right mark (U+200E) does the same.

### More on the first review's bug

It isn't only dialogs. At 900 × 800, remove Ground report from the library, and double-click the ×
of the notice. The project gains “Finishes needs Fire strategy”. A single click adds nothing.

### For the owner to decide

1. **Should Ctrl+Z take back the task that was just added?** Rename Client brief to Kickoff, and add
   Roof with Enter, which leaves the cursor in the field for new tasks. Ctrl+Z does nothing that
   shows. A second one takes back the rename, and Roof stays. That's how the browser undoes typing,
   but the help lists the key as Undo.
2. **Should a save that can't be read be offered as a download?** README.md names this gap. With a
   save that's cut short, the page warns and shows the library. One tick of Agreed removes the
   warning for good, and after that nothing on the page says that the old text is still kept.

### What else was tried, and held

All of it was in Chromium, on the page that `stet run` serves.

- 220 random edits by mouse and keys, in 8 projects of 6 to 22 tasks at the start: painting,
  answering, wording, adding, removing and dragging a task. After each, the boxes and the cards
  matched a model written for this review. Undo and Redo through all of them, and a reload, gave
  back each project with its order.
- Taps, drags and pinches on phones and tablets, and a tap that closes a menu or the brief.
- A double click on Remove or Can't assume, Enter held down on Remove, and Enter while composing
  Japanese. Ctrl+Z in a dialog, and in the card next to an agreed wording.
- Days that were still being typed at a click on a tab, the grid, Remove, the brief or Download.
- A tab that was frozen, or left and brought back by Back, while another tab edited.
- The brief as a PDF, in dark mode and with 80 tasks. The long one ended with a blank page.
- CSV files with formulas as names, a totals row, the grid twice, or in UTF-16 or Latin-1. The same
  project file opened twice, or with a byte order mark. Titles with slashes download, though one of
  245 letters gave no file.
- 80 tasks with up to 6,320 links, many of them agreed or ruled out. The slowest took about 4 s to
  load, and as long to rule out a link.
