# Reviews

## 8 January 2027, at 569c1e4

**No bug was found.**

### What was tried

All of it was on the built page, in Chromium.

- About 1,500 random forms, against a model written apart from the code: every shape, both units and
  styles, margins, and hard tap water. The drains, water, salt and number of warnings agreed. For
  rectangles and Ls so did the cost and the last levels, and in about 750 timetables the reopening,
  the days closed and the latest start. Two curved pools differed by a mark at an exact tie, where
  the page was right and the model's floats weren't.
- Drains of exactly half the pool, a target at the tap's level, aims just above and at that level,
  50 drains, the largest pool, the slowest hose, and the years 1 and 9999. No edit that was timed
  took over a quarter of a second.
- Odd spellings of numbers, dates and times typed key by key, and changing units back and forth.
- Reset twice and Undo twice, two tabs, a reload, storage that's full or cut short, and edits during Play.
- The copy, a phone's width, and the print styles at the widths of Letter and A4, with 48 drains.

### For the owner to decide

README.md allows each of these, but each could hurt a user. The worst is first. Inputs are changes
to the example.

1. **A year that's typed with two digits can reverse the word on "Reopen by".** Type the start date
   as 05/03/27, which the browser takes for the year 0027, and "Reopen by" as 05/10/2027. The page
   says "The pool reopens Mon 17 May 27 at 8:00", and then "It reopens in time for Mon 10 May 2027".
   The caretaker would be a week late. The weekdays match 2027's, so only the field's "0027" gives it
   away. Should a year that far back be refused?
2. **A deep wing behind a shallow floor is promised a target that it would miss.** Choose L-shape,
   with a wing depth of 12 ft and a limit of 90 in. The plan is one drain of 72.5 in, and calcium
   "meets its target" at 350. If that wing opens off the shallow end, it stops draining at 42 in and
   keeps 5,700 gal more, so by hand calcium ends near 392. Only README.md says that the water is taken
   to fall to one level. Should the page say so?
3. **The copy doesn't say that a plan makes calcium worse.** With calcium 360 in the pool and 600 in
   tap water, three drains for stabilizer take calcium to 526. The page has that under its chart. With
   no margin or start date, the copy says only that calcium can't reach 350. Likewise, with calcium
   400, stabilizer 50 and salt 6,000, the page says that salt ends over its target at 4,654, and the
   copy just says to add 0 lb.
4. **An aim that's just above the tap water's level can double the job.** With margin 10 and calcium
   314 in tap water, the plan is 15 drains and $2,549. With 315 the aim is out of reach, so it's 7
   drains and $1,149, and ends at 350 with no room to spare and no warning. This bears on README.md's
   first open question.
5. **A margin can spoil a plan that met both targets.** With calcium 300 in the pool and 400 in tap
   water, and stabilizer 95, calcium ends at 348. With margin 10 it ends at 353. The warning blames the
   tap water, and doesn't say that a smaller margin would do. This is the second open question.
6. **Retesting partway can drop the margin.** With margin 10 and stabilizer 43, a retest of calcium
   at 360 gets a drain to 315, but one at 350 gets "No drain is needed". The ticket asks for that, but
   "Before you start" tells the caretaker to retest and plan the rest.
7. **Reset can be undone for only 10 seconds.** It doesn't ask first, and after that the caretaker's
   entries are gone.

## 8 January 2027, a second review, at 960b32b

**One bug was found, in the printout.** This review looked where the one above didn't.

### Bug: the printout loses the text that follows a table that runs onto another page

The text that's lost includes the warning to stop the pump at the waterline.

- **Input.** In the example, set the start date to 3 May 2027, and print on Letter or A4 with the
  default margins.
- **The right answer.** Under the timetable, the paper says what the screen and the copy say: "These
  times are estimates. Stop the pump at the waterline, and not by the clock." The timetable's ticket
  (7c7afbb) asks for that sentence and for the timetable in the printed plan, and README.md says that
  the whole plan is meant to be printed. Without it, the sheet gives the pump's stopping time to the
  minute, with no word of caution. A pump that's faster than its entry would then pass the safe limit.
- **What it did.** The timetable runs from page 2 onto page 3. "Before you start" comes straight
  after Drain 4, and the sentence can't be seen on any page. It's the same in dark mode, and with
  backgrounds printed.

Longer plans lose more. These are on Letter:

| Limit | Drains | Start date | What can't be read on paper |
|-|-|-|-|
| 36 or 60 in | 2 or 1 | 3 May 2027 | Nothing, and the timetable fits on one page |
| 12 in | 8 | 3 May 2027 | That sentence |
| 6 in | 17 | 3 May 2027 | That sentence, and the heading "Before you start" |
| 4 in | 25 | 3 May 2027 | Those, and the caution that groundwater can lift or crack the pool |
| 2.5 in | 40 | 3 May 2027 | Those, and the cautions on the equipment and on where the water may go |
| 4 in | 25 | None | The note and the advice on salt under "Drain by drain" |

To see it, make a PDF with Chromium 156, as by `Page.printToPDF`, and look at its last two pages in
Chromium's viewer. The print styles alone, with no page breaks, don't show it. Fonts may move the breaks.

### What else was tried

All of it was on the released page, in Chromium, and none of it showed a bug.

- 1,200 random edits and clicks, with a reload after every eighth. The page after the edits was always
  the same as the reloaded one. In the 132 plans among those, 31 of them with a timetable, the copy
  had the page's summary, warnings, water, time, cost and steps.
- Shrinking and growing the plan under the walkthrough's slider, and switching salt off and on.
- The order of Tab, Ctrl+Z, typing in the middle of a number, and retyping part of a date or a time.
- Going Back to the page after another tab had changed the form.
- Feet and inches in several spellings, and three time zones across a change of the clocks.
- The cross-section at widths of 320 and 760, with a beach entry, a sheer step, a level floor and a
  drain to just above the floor.

### For the owner to decide

These are in addition to the seven above. Inputs are changes to the example.

1. **Retesting partway can leave the pool short of salt, and the reopening a week early.** "Before you
   start" says to enter the new readings after each refill, and the timetable's test names only
   calcium and stabilizer. Start on 3 May 2027, with "Reopen by" 10 May. After the third test, on 12 May,
   enter calcium 383 and stabilizer 43. The page now says to add 309 lb of salt, where the pool needs
   1,463, since salt still reads 3,200. It also says that the pool reopens on 5 May, "in time", since
   the start date is still 3 May. Should it say to retest salt and move the start date too?
2. **A point that separates thousands is read as a decimal point, in meters too.** With calcium "1.200"
   and stabilizer 40, the headline is "No drain is needed". Only the chart says that calcium is at
   1.2 ppm. The page accepts a decimal comma, and people who write "1,25" often write 1,200 that way.
   Should a reading like that be questioned?
