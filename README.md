# Drain and Refill the Pool

Calcium and stabilizer build up in a pool, and the remedy is to replace some of its water. This page
tells a pool's caretaker how far to lower the water, and how many times. It allows for the slope of
the floor and for what the tap water contains.

The page says which reading governs, draws each waterline in a cross-section, and gives the refill
hours, the water's cost and the salt to put back. It works in feet and gallons or in meters and
liters. It has no server, so your entries stay in your browser.

## Run it, and get a plan

The page is written in Stet, whose pages are experimental, and it has only been tried in Chromium.
You need Stet and Node 22.15 or later. Run this in the project's folder, and open
http://127.0.0.1:8080.

    stet run --watch

The page opens with an example pool of 60 by 30 ft, whose targets are 350 ppm of calcium and 50 of
stabilizer. If it shows earlier entries instead, choose "Feet, gallons" and press Reset. Then change
three entries:

1. Under "The pool", type 18 for "Deepest safe drain".
2. Under "The water", in the column "Pool", type 600 for Calcium.
3. In the same column, type 90 for Stabilizer.

The plan follows as you type, and now says:

    Drain and refill 3 times
    Lower the water 18 in for drains 1–2, and 16.5 in for drain 3.
    Calcium governs: it needs 3 drains, where stabilizer needs 2.

Its totals are 58,909 gal of fresh water, 49 h 6 min of refilling, a cost of $382.91 and 1,122 lb of
salt to add. Set "Start date" to 3 May 2027, and the page adds a timetable and says:

    The pool reopens Tue 11 May 2027 at 8:00

You can press Play to watch the plan, and you can copy or print it. If you give a safety margin, the
plan aims a little under your targets.

## What's proved, and what's only tested

**The plan's arithmetic is proved for every input.** That covers the volume of a rectangle or an L,
the mixing, the number and depth of the drains, the margin, which targets get a warning, the water,
cost and salt, and the times of the timetable's steps. The proofs start at the number that's read
from each field, and stop at the rules' answers. [The rules](#the-rules) say exactly what's proved.

**These parts are only tested:**

- A curved pool's volumes are compared with answers that were worked out by hand, and the proofs take
  them as right. Every shape is also compared with a slow model, to within 0.01% of the full pool.
- Reading a field's text is tested, the limit's included. That covers each field's unit and range,
  which fields are needed, what counts as blank and where the tape's marks are.
- Writing numbers and dates is tested, along with converting units, counting bags and the calendar.
- Everything that the page shows is tested by reading back its sentences, totals, tables, drawings and
  copy. Other tests follow the advice on salt and on retesting, and check where that leads.
- Taking the last test as the reopening, and counting the days closed, are tested. The proofs about
  366 days, "Reopen by" and the latest start rely on those. The timetable is also compared with a slow
  model that goes minute by minute.
- Saving a form, and opening one that an older page saved, are tested.
- The printout is tested on Chromium's PDFs. Other fonts, margins and browsers will break the pages
  elsewhere.

It's proved that making a plan from a form can't panic, apart from a curved pool's areas, which come
from floats. Those areas, the total of the water, the timetable's sums and the views' arithmetic are
checked on every call, and panic if they're out of range. The tests try them on the largest pools,
the slowest flows and the first and last dates that can be entered.

## The rules

A *reading* here is calcium or stabilizer, and the *limit* is the deepest safe drain. A level is *in
reach* if it's above the tap water's, and 50 drains to the limit would get there. A reading's *goal*
is its target, unless [the safety margin](#the-safety-margin) gives it a lower one.

### What the page takes for granted

The floor has a level shallow end, one even slope and a level deep end, any of which may have no
length. Walls are vertical, and steps and benches are ignored. The water mixes fully after each
refill, and there's no rain or evaporation. The page can't tell what depth of drain is safe.

An L's wing has a level floor, and the water falls to one level everywhere. So the page doesn't allow
for a wing that slopes, or for a deep wing that keeps its water behind a shallower floor. Such a pool
may miss a target that the page says it meets.

### The form

These rules are proved:

- **The plan is for what was typed and chosen.**
- **A form gets either a plan or a reason.** It's refused only if a needed field has no number in its
  range, the floor doesn't fit the pool, or the limit leaves no water in the main part. Such a limit is
  never cut back.
- **Changing units keeps what each number means.** Text that couldn't be read is read in the new units.
- **A form is called the example only if it has all of the example's numbers and choices,** and the
  example is still called that in other units.
- **Undo brings back what a reset replaced,** but keeps any entry or choice that now differs from the
  example's. For the timetable's entries, where each working day is a choice of its own, that's proved
  if none has changed since the reset, and otherwise only tested.

These aren't proved:

- **A pool may be up to 500 ft long or wide, and 50 ft deep.**
- **An L's wing has its own depth,** from 0 to 50 ft, and a blank means as deep as the shallow end.
  The wing may be shallower than the shallow end, deeper than the deep end or longer than the pool.
  "Deep depth" is the main part's. Other shapes ignore the wing's fields, whatever they hold.
- **A comma in "1,250" separates thousands,** in meters too. In "1,25" and "0,250" it's a decimal
  point. A point is always a decimal point, so "1.200" is 1.2. A number with more than six decimals is
  refused.
- **A converted entry is shown to three decimals.** So 3.5 ft shows as 1.066 m, and a deep end that's
  typed as 1.066 is refused as shallower than that.
- **Reset is enabled whenever anything but the units differs from the example.** Otherwise the page
  says "This pool is an example". Reset doesn't ask first, and Undo is offered for 10 seconds. After
  that the entries are gone.
- **A form that an older page saved has the example's entries for what it lacks.** That's a blank wing
  depth, a margin of 0 and the timetable's section.

### The water

These rules are proved:

- **Volume follows the floor's slope.** At every waterline, a rectangle or an L holds what geometry
  says, to a cubic micrometer, whatever its wing's depth.
- **A deeper drain never leaves more water,** in any shape. Below the deep end's floor, only a deeper
  wing holds any.
- **Each refill's level is the exact mix of old and new water,** rounded up by less than a millionth
  of a ppm. So a plan that would land exactly on a target may go one mark of the tape deeper.
- **The fresh water is what it takes to fill the pool from each waterline.** Its time is rounded up
  to a minute, and its cost to the nearest cent.

### The drains

The tape has a mark at each half inch or centimeter, so changing units can shift the drains a little.
These rules are proved:

- **A plan is a whole number of drains, and none is deeper than the limit.** None empties the pool or
  reaches the deep end's floor, even if a wing is deeper.
- **A plan brings each reading that's over its target down to its goal, if that's in reach.** If one
  target is out of reach, the page still plans for the other. A reading that's within its target needs
  no drains, whatever the tap water has. But refills move both readings toward the tap water's level,
  so they can push one over its target, or further from it.
- **No fewer drains within the limit would meet the goals that are in reach,** whatever their depths.
- **The drains are in the chosen style, and stop at the limit or at a mark of the tape.** With "Shorter
  last drain", the rest go to the limit, and stopping the last at a shallower mark would miss a goal.
  With "Equal drains", all are alike, and stopping them all at a shallower mark would miss one.
- **The reading that needs the most drains for its goal governs,** leaving aside one that's out of
  reach. If both need as many, it's the one that needs more of the water replaced. If that ties too,
  both govern.
- **The waterlines name each drain once, in order, at its own depth.** There are at most two lines,
  and the second is the shallower.

### The safety margin

The margin is a percent from 0 to 25, which may have decimals, and a blank means 0. These rules are
proved:

- **A reading has an aim if the margin is above 0 and it's over its target today,** and not otherwise,
  even after a retest partway through a plan. The aim is the target less the margin, rounded down to a
  whole ppm. Salt has none.
- **An aim is its reading's goal, if it's in reach and the margin isn't given up.** Otherwise the goal
  is the target, just as it was typed. So a larger margin can give fewer drains.
- **The margin never changes whether there are any drains.** It can deepen them or add to them, and an
  aim that's just above the tap water's level can add a great many.
- **The margin gives way for calcium and stabilizer alone, and never for salt.** It's given up if, and
  only if, the plan for the aims would leave a reading over a target that the plan with no margin keeps,
  in the same style and units. The drains are then those of the plan with no margin, and both readings
  end within their targets. If that reading ends over its target either way, the plan keeps to the aim.

What the page says of it is only tested. It names each aim under its reading's chart and in the copy,
whether or not it's met, and says which target an aim was given up for. A missed aim gets no warning,
since the warnings, the charts' lines and badges, and the reopening all go by the targets.

### The warnings

These rules are proved:

- **A target at or below the tap water's level is never reported as reached.** A reading above such
  a target stays above it after any number of partial drains. For salt, that's only tested.
- **A reading gets a warning if it ends over its target,** and not otherwise. "No drain is needed" is
  the headline when both are within their targets today, and only then.
- **A missed target gets the right one of three reasons.** It needs purer water, if the reading is over
  it and it's at or below the tap water's level. It needs too many drains, if it's above that level but
  50 wouldn't reach it, and the page doesn't say how many would. Or the reading starts within it, and
  tap water that's over it pushes it over.
- **A reading that's said to stay within its target does so after every refill.**
- **Rounding a level up for the screen never moves it across its target or its aim.**
- **There's a warning of a bare floor if a drain reaches the shallow end's floor or a wing's,** and not
  otherwise. That it names the right floor is only tested.

### The salt

Salt never governs, and is added once. These rules are proved:

- **The salt to add is the least that brings the pool to its target,** to a milligram, after the last
  refill or with no drains. The salt that's lost is the least that brings it back to today's level.
- **There's advice on salt for today when a saltwater pool needs no drain,** and only then. So "Partial
  drains won't do it" has none, since that water has to be replaced.

The advice itself is only tested. It gives the weight to add, and with no drains it gives the bags too.
It says to add none if the salt is at its target, too near it for a weight to show, or over it. If the
salt ends over its target, the advice says so, and the page plans no more drains.

### The timetable

Each drain is pumped out, refilled, mixed and tested. Holidays and clock changes are ignored, so every
day has 24 hours. No date is compared with today's, so the latest start may be in the past. These
rules are proved:

- **Nothing in the timetable's section changes the plan or takes it away.** That it leaves the page's
  totals and warnings alone is only tested.
- **A plan with drains and a start date gets a timetable for those drains and for what was entered,**
  unless an entry is bad or the pool would be closed for more than 366 days. It then gets just that
  reason instead. That the reason names the right entry is only tested. With no start date, the rest of
  the section is ignored.
- **A year before 2000 in either date is a bad entry,** since a browser takes a year that's typed as 27
  for 0027.
- **Nothing that needs the caretaker falls outside working hours.** The pump pauses outside them, and
  so does a hose that may not run unattended. Each mix starts in them, and each test is made in them.
- **A refill that ends outside working hours is marked for a timer,** and a watched hose never is.
  That no other refill is marked is only tested.
- **Every step gets the time that it needs, rounded up to a minute, and is as early as the rules
  allow.** None starts before the start date, or before the one before it has ended.
- **"Longest below full" is the longest time from the start of a pumping to the end of its refill.**
  Each drain is a stretch of its own, even with no mixing time.
- **"Reopen by" is met if the pool reopens at any time on or before that day,** and is otherwise missed.
  One that's before the start date is missed, and isn't a bad entry.
- **The latest start is a working day that reopens the pool in time, and no later start does.** It's
  given whether or not "Reopen by" is met. That the search for it comes to an end is only tested.

These aren't proved:

- **With no start date, one line on the screen offers a timetable.** That line isn't copied or printed,
  but the reason for a bad entry is. A plan with no drains has no timetable and no offer.
- **A date that's half typed or doesn't exist counts as blank,** since that's all the browser tells
  the page. A notice names its field.
- **The minutes that work starts and ends are both working hours.** From 8:00 to 17:00 the pump runs
  for 9 hours. At 17:00 the pool may fill with no timer, a mix may start and a test may be made. But a
  step starts when it first runs, so a pump that's ready at 17:00 starts on the next working day.
- **The pool reopens at the last test.** The days closed count that day and the day of the first
  pumping. The reopening says if a reading ends over its target, but says nothing of salt.
- **Each test gives the levels to expect,** with salt for a saltwater pool. They're rounded as in the
  table of drains, but the last test's salt is its level once any has been added.

### The screen, the copy and the printout

These rules aren't proved:

- **Each figure is rounded by itself,** so the table's rows may differ slightly from the totals. A depth
  is written to a thousandth of an inch or a centimeter, and never reads back as deeper. A number that's
  typed with up to three decimals is written as itself, a level in full, and a weight to within half a
  percent or 5 grams.
- **The cross-section marks a wing's floor** if its depth differs from the shallow end's. The mark is to
  scale in depth only. It runs the pool's whole length, since the wing's place isn't asked for. Its label
  fits a phone, and hides no other.
- **"Before you start" names what to enter again after a test.** That's calcium and stabilizer, salt for
  a saltwater pool, and the start date if there's a timetable. It says to circulate until the water has
  mixed, whatever the mixing time.
- **The copy has the page's warnings and its advice on salt.** If there are drains, it gives each reading
  both today and at the end, as the charts do, even if a target is out of reach.
- **A printout on Letter or A4 hides and cuts nothing.** A table may run over several sheets, but each
  row and each sentence is whole on one.

## The code

| In site/src | What it has |
|-|-|
| rules/ | The geometry, the dilution, the plan and its timetable, with most of the claims |
| entry/ | Units, and how typed text becomes a plan, a timetable or a list of problems, with its claims |
| worksheet.stet | The saved form, and what follows from it |
| views/ | What the page draws and says. The claims on what it says are in wording.stet |

The tests share their helpers in rules/samples.tests, entry/form_helpers.tests and
views/page_helpers.tests. The scripts in test/ check the printout. The one in slow/ does that for
every number of drains, and is run by hand.

    stet prove          # proves the claims
    stet test --scripts # runs the tests and the scripts in test/, and needs Chromium
    stet release        # writes the site to site/dist

The page uses Stet's look, icons, toasts and data_table. It leaves out tabs, since the whole plan is
meant to be read and printed together; tooltips, since a hint under its field works on a phone too;
dialog, since Reset can be undone; and zoomable, since the cross-section fits any screen.
