# Drain and Refill the Pool

Calcium and stabilizer build up in a pool, and the remedy is to replace some of its water. This page
finds how far to lower the water, and how many times, allowing for the slope of the floor and for
what the tap water contains.

Type your pool's measurements, your deepest safe drain, and your readings and targets over the
example's, in feet and gallons or in meters and liters. The page says which reading governs, draws
each waterline in a cross-section, and gives the refill hours, the water's cost and the salt to put
back. Give it a safety margin, and it aims a little under your targets. Give it a start date, and it
adds a timetable and the day that the pool reopens. Press Play to watch the plan, and copy or print
it. Your entries stay in your browser.

It's written in Stet, whose pages are experimental. It has only been tried in Chromium.

    stet run --watch    # serves it on port 8080, and needs Node 22.15 or later
    stet test           # needs Chromium too
    stet prove
    stet release        # writes the site to site/dist

## Open questions

- **What should the plan do if a target can be reached, but its aim can't?** With 330 ppm of calcium
  in the tap water, no drains get to an aim of 315. For now the plan goes to the target, as it would
  with no margin, and says that the aim is out of reach. So a larger margin can give fewer drains.
- **Should the margin give way if its extra water pushes the other reading over its target?** That
  takes tap water that's over that target. For now the plan keeps to the aim, under the usual warning.

## Rules and limits

- **If one target is out of reach,** the page still plans for the other, under a warning. If the tap
  water is harder than the pool, those refills take calcium further from its target.
- **If a reading is already within a target that's at or below the tap water's level,** it needs no
  drains. Refills for the other reading's sake may raise it, so the page shows where it ends, and
  warns if that's over its target. It still gives the plan.
- **A reading that needs more than 50 drains is out of reach.** The page doesn't say how many it
  would take.
- **A limit that would empty the pool is refused,** and never cut back.
- **Salt never governs.** It's added once, after the last refill, to reach its own target. If it
  ends over that target, the page says so and plans no more drains.
- **Under "No drain is needed",** a saltwater pool's page and copied plan give the weight and the bags
  of salt to add now. They say to add none if it's at its target, too near for a weight to show, or
  over it. Under "Partial drains won't do it" they give no salt, since that water has to be replaced.
- **An L's wing has its own depth,** from 0 to 50 ft, and a blank means as deep as the shallow end.
  It may be shallower than the shallow end or deeper than the deep end, and longer than the pool.
  "Deep depth" is the main part's, and the limit has to leave water there. Other shapes ignore the
  wing's fields, whatever they hold.
- **The wing's floor is level, and the water falls to one level everywhere.** So the page doesn't
  allow for a wing that slopes, or for a deep wing that keeps its water behind a shallower floor.
- **The cross-section marks a wing's floor** if its depth differs from the shallow end's. The mark
  is to scale in depth only. It runs the pool's whole length, since the wing's place isn't asked for.
- **Reset is enabled whenever anything but the units differs from the example,** be it an entry, the
  shape, the style of drains or the salt switch. Otherwise the page says "This pool is an example".
- **A converted entry is shown to three decimals, and keeps its exact value.** So 3.5 ft shows as
  1.066 m, and a deep end that's typed as 1.066 is refused as shallower than that.
- **A comma in "1,250" separates thousands,** in meters too. In "1,25" and "0,250" it's a decimal
  point. A number with more than six decimals is refused.

### The safety margin

- **It's a percent from 0 to 25,** and may have decimals. A blank means 0. A form that was saved
  before there was a margin opens with 0.
- **With a margin above 0, calcium or stabilizer that's over its target today has an aim.** That's its
  target less the margin, rounded down to a whole ppm. Salt has none. Nor has a reading that's within
  its target, even if it's retested partway through a plan. So the margin alone never calls for a drain.
- **The plan takes each reading down to its aim,** and the aims decide which one governs. With no
  margin it goes by the targets, which aren't rounded.
- **An aim is out of reach if it's at or below the tap water's level, or needs more than 50 drains.**
  That reading is then planned for, and governs, by its target. A missed aim gets no warning.
- **The aim is named under its reading's chart, and in the copy,** whether or not it's met. The charts'
  lines and badges, the warnings and the word on a missed target at the reopening go by the targets.

### The timetable

- **It needs a start date.** Until there is one, the rest of its section is ignored, and one line on
  the screen offers it. That line isn't copied or printed. A plan with no drains has neither.
- **Each drain is pumped out, refilled, mixed and tested,** each step as early as it can be. The pump
  pauses outside working hours, and so does a hose that may not run unattended. A mix has to start in
  working hours, and a test is made in them. Each length is rounded up to a minute.
- **The minutes that work starts and ends are both working hours.** From 8:00 to 17:00 the pump runs
  for 9 hours. At 17:00 the pool may fill with no timer, a mix may start and a test may be made. But a
  step starts when it first runs, so a pump that's ready at 17:00 starts on the next working day.
- **Holidays and clock changes are ignored,** so every day has 24 hours. No date is compared with
  today's, so the latest start may be in the past.
- **The pool reopens at the last test.** The days closed count that day and the day of the first
  pumping. If there would be more than 366, the page says just that. If calcium or stabilizer ends
  over its target, the reopening says so. Salt that ends over its own is left to the advice on salt.
- **The water is below full from the start of a pumping to the end of its refill.** Each drain is a
  stretch of its own, even with no mixing time.
- **"Before you start" doesn't follow the mixing time.** It says to circulate until the water has mixed.
- **"Reopen by" is met at any time on that day.** One that's before the start date is missed, and
  isn't a bad entry. Met or not, the page gives the latest working day to start on.
- **A bad entry in this section takes away the timetable alone,** and its reason is copied and printed
  in its place. Nothing here changes the drains, the totals or the warnings.
- **A date that's half typed or doesn't exist counts as blank,** since that's all the browser tells
  the page. A notice names its field.
- **Undo treats each working day as a choice of its own.** A form that was saved before there was a
  timetable opens with the example's entries for it.

## What's proved

These are proved for every input, in site/src/rules unless another file is named. The proofs start
at the number that's read from each field, and stop at the numbers that are handed to the screen.

- **The plan is for what was typed:** the limit, the shape, the readings, the margin, the flow, the
  price and the chosen style of drains. A form gets a plan unless a field that's needed has no number
  in its range, the floor doesn't fit the pool, or the limit leaves no water in the main part. Then,
  and only then, it gets a reason (entry/form.stet).
- **Changing units keeps what each number means,** and text that couldn't be read is read in the new
  units. **Undoing a reset** keeps each entry and choice that differs from the example's by then,
  and brings back the rest (entry/form.stet). The timetable's entries all come back if none has been
  changed since. That they're kept or brought back one by one is only tested.
- **A form only counts as the example if it has all of the example's numbers and choices,** and the
  example still counts in other units (entry/form.stet).
- **A plan is a whole number of drains, and none is deeper than the limit** or empties the pool. None
  reaches the deep end's floor, even if a wing is deeper.
- **The waterlines are the plan's drains.** They name each drain once, in order, at its own depth.
  There are at most two, and a second is the higher.
- **Volume follows the floor's slope.** At every waterline, a rectangle or an L holds what geometry
  says, to a cubic micrometer, whatever its wing's depth. For any outline, a deeper drain never
  leaves more water, and at the deep end's floor none is left but a deeper wing's. How much a curved
  pool holds is only tested, so for those pools the other rules are proved of the volumes that the
  page works out.
- **Each refill's level is the exact mix of old and new water,** rounded up by less than a millionth
  of a ppm. The rules below go by those levels, so where exact sums would land just on a target, the
  last drain may go one mark deeper. Rounding a level up to a whole ppm for the screen never moves it
  across its target or its aim (views/wording.stet).
- **A target at or below the tap water's level is never reported as reached.** A reading above such
  a target stays above it after any number of partial drains. That's the verdict on calcium and on
  stabilizer. What's said of salt is only tested.
- **A plan brings each reading that's over its target down to it,** if that target is above the tap
  water's level and 50 drains to the limit would get there. That holds whatever the margin.
- **A reading has an aim just if there's a margin and it's over its target today.** The aim is the
  highest whole ppm that leaves the margin to spare. The plan gets down to it, if it's above the tap
  water's level and 50 drains to the limit would get there. The aim is then that reading's *goal*.
  Otherwise its goal is its target. What the page says of an aim, met or not, is only tested.
- **With no margin there are no aims,** and each goal is the target as it was typed.
- **The margin alone never calls for a drain.** A plan has drains just if it would with no margin.
- **No fewer drains within the limit would meet the goals that are in reach,** whatever their depths.
- **A drain that stops short of the limit stops at a mark of the tape,** and any higher mark would
  miss a goal. Either all the drains are alike, or all but the last go to the limit, as chosen.
- **If there are drains, the reading that needs the most of them for its goal governs,** leaving
  aside one that's out of reach. When both need as many, one governs just if any share of fresh water
  that's enough for it is enough for both.
- **Calcium or stabilizer is listed for a warning just if it ends over its target,** and "No drain is
  needed" is the headline just if both are within their targets today (views/wording.stet).
- **There's a warning of a bare floor just if a drain reaches the shallow end's floor or a wing's**
  (views/wording.stet). That it names the right one, or both, is only tested.
- **A miss is given the right reason.** A reading needs purer water just if it's over a target that's
  at or below the tap's level. It needs too many drains only if its target is above that level, and
  no 50 drains within the limit would reach it. It's pushed over just if it starts within its target
  and ends above it, and then the tap water is above it too. One that's said to stay within its
  target does so after every refill.
- **The fresh water is what it takes to fill the pool from each waterline.** Its time is rounded up
  to a minute, and its cost to the nearest cent.
- **The salt to add is the fewest milligrams that bring the pool to its target,** after the last
  refill or with no drains. The salt that's lost is the fewest that bring it back to today's level.
- **There's advice on salt for today just if a saltwater pool needs no drain** (views/wording.stet).
  Its words are only tested.
- **Nothing in the timetable's section changes the plan or takes it away** (entry/form.stet). The
  totals and the warnings are made from the plan alone, which is only tested.
- **The timetable is for what was entered, and for the plan's own drains** (entry/timing.stet and
  entry/outcome.stet). Given drains and a start date, it's replaced by a reason just if an entry is
  bad, and by a word on its length just if the pool would be closed for more than 366 days. That a
  reason names the right entry is only tested, and so is counting the days.
- **Nothing that needs the caretaker falls outside working hours.** The pump, and a hose that's
  watched, start and stop in them, and get their whole time within them. Each mix starts in them,
  and each test is made in them. A pool that fills outside them is marked for a timer, and a watched
  hose never is. That no other refill is marked is only tested.
- **Every step gets just its time, rounded up to a minute, and is as early as the rules allow.**
  None starts before the start date, or before the one before it has ended. The longest stretch
  below full is the longest from the start of a pumping to the end of its refill.
- **The latest start is a working day that reopens the pool in time, and no later start does.**
  "Reopen by" is met just if the reopening is on or before that day. That the search for the latest
  start comes to an end is only tested.

## What's only tested

- The volumes of curved pools. They're compared with answers worked out by hand, and every outline
  is compared with a slow model, to within 0.01% of the full pool.
- Turning a field's text into a number, the limit included. That covers each field's unit and range,
  which fields are needed, what counts as blank, and that the tape has a mark at each half inch or
  centimeter.
- Turning numbers into text, which covers converting units and counting bags. A depth is written
  to a thousandth of an inch or a centimeter, and never reads back as deeper. A number that's typed
  with up to three decimals is written as itself, a level in full, and a weight to within half a
  percent or 5 grams.
- All that the page shows, such as the advice for each reason. Its tests read back the sentences, the
  totals, the table, the drawings and the copied plan, and check that each label leads to its field.
  They also check that the copy has the page's warnings, and that following the advice on salt leads
  to the level that it names, with or without drains. The wing's label is measured in a browser, to
  see that it fits a phone and hides no other.
- The calendar: which weekday and date a day is, and how dates and times are written. The timetable
  and the latest start are also compared with a slow model that goes minute by minute. Page tests
  read back the steps, the salt and the levels in them, and the copied and printed timetable.
- Saving, and opening a form that was saved with no wing depth, no timetable or no margin.

## What's checked as it runs

Apart from a curved pool's areas, which come from floats, it's proved that making a plan from a form
can't panic. Those areas, the total of the water, the timetable's sums and the views' arithmetic are
checked on every call, and panic if they're out of range. The tests try them on the largest pools,
the slowest flows and both ends of the calendar.

## What it takes for granted

The floor has a level shallow end, one even slope and a level deep end, any of which may have no
length. Walls are vertical, and steps and benches are ignored. The water mixes fully after each
refill, and there's no rain or evaporation. Each figure is rounded by itself, so the table's rows may
differ slightly from the totals. A pool may be up to 500 ft long or wide, and 50 ft deep. The page
can't tell what depth of drain is safe.

## The code

| In site/src | What it has |
|-|-|
| rules/ | The geometry, the dilution, the plan and its timetable, with their claims |
| entry/ | Units, and how typed text becomes a plan, a timetable or a list of problems, with its claims |
| worksheet.stet | The saved form, and what follows from it |
| views/ | The form, the cross-section, the charts, the tables and the reopening |

It uses Stet's look, icons, toasts and data_table. It leaves out tabs, since the whole plan is meant
to be read and printed together; tooltips, since a hint under its field works on a phone too; dialog,
since Reset can be undone; and zoomable, since the cross-section fits any screen.
