# Drain and Refill the Pool

Calcium and stabilizer build up in a pool, and the remedy is to replace some of its water. This page
finds how far to lower the water, and how many times, allowing for the slope of the floor and for
what the tap water contains.

Type your pool's measurements, your deepest safe drain, and your readings and targets over the
example's, in feet and gallons or in meters and liters. The page says which reading governs, draws
each waterline in a cross-section, and gives the refill hours, the water's cost and the salt to put
back. Give it a safety margin, and it aims a little under your targets. Give it a start date, and it
adds a timetable and the day that the pool reopens. Press Play to watch the plan, and copy or print
it. Your entries stay in your browser.

It's written in Stet, whose pages are experimental. It has only been tried in Chromium.

    stet run --watch    # serves it on port 8080, and needs Node 22.15 or later
    stet test --scripts # needs Chromium too
    stet prove
    stet release        # writes the site to site/dist

## Open questions

- **Should a margin give way for salt's target too?** Its extra water can only leave salt over its target
  if the tap water is saltier than that. For now it gives way for calcium and stabilizer alone, since
  salt never governs, and the advice on salt says where that ends.

## Rules and limits

- **If one target is out of reach,** the page still plans for the other, under a warning. If the tap
  water is harder than the pool, those refills take calcium further from its target.
- **If a reading is already within a target that's at or below the tap water's level,** it needs no
  drains. Refills for the other reading's sake may raise it, so the page shows where it ends, and
  warns if that's over its target. It still gives the plan.
- **A reading that needs more than 50 drains is out of reach.** The page doesn't say how many it
  would take.
- **A limit that would empty the pool is refused,** and never cut back.
- **Salt never governs.** It's added once, after the last refill, to reach its own target. If it
  ends over that target, the page says so and plans no more drains.
- **Under "No drain is needed",** a saltwater pool's page and copied plan give the weight and the bags
  of salt to add now. They say to add none if it's at its target, too near for a weight to show, or
  over it. Under "Partial drains won't do it" they give no salt, since that water has to be replaced.
- **A copied plan with drains gives calcium and stabilizer both today and at the end,** even if a target
  is out of reach. For a saltwater pool it has the page's advice on salt too.
- **An L's wing has its own depth,** from 0 to 50 ft, and a blank means as deep as the shallow end.
  It may be shallower than the shallow end or deeper than the deep end, and longer than the pool.
  "Deep depth" is the main part's, and the limit has to leave water there. Other shapes ignore the
  wing's fields, whatever they hold.
- **The wing's floor is level, and the water falls to one level everywhere.** So the page doesn't
  allow for a wing that slopes, or for a deep wing that keeps its water behind a shallower floor.
  Such a pool may miss a target that the page says it meets.
- **The cross-section marks a wing's floor** if its depth differs from the shallow end's. The mark
  is to scale in depth only. It runs the pool's whole length, since the wing's place isn't asked for.
- **Reset is enabled whenever anything but the units differs from the example,** be it an entry, the
  shape, the style of drains or the salt switch. Otherwise the page says "This pool is an example".
  Reset doesn't ask first, and Undo is offered for 10 seconds. After that the entries are gone.
- **A converted entry is shown to three decimals, and keeps its exact value.** So 3.5 ft shows as
  1.066 m, and a deep end that's typed as 1.066 is refused as shallower than that.
- **A printout on Letter or A4 hides and cuts nothing.** A table may run over several sheets, but each
  row and each sentence is whole on one.
- **A comma in "1,250" separates thousands,** in meters too. In "1,25" and "0,250" it's a decimal
  point. A point is always a decimal point, so "1.200" is 1.2. A number with more than six decimals is
  refused.

### The safety margin

- **It's a percent from 0 to 25,** and may have decimals. A blank means 0. A form that was saved
  before there was a margin opens with 0.
- **With a margin above 0, calcium or stabilizer that's over its target today has an aim.** That's its
  target less the margin, rounded down to a whole ppm. Salt has none. Nor has a reading that's within
  its target, even if it's retested partway through a plan. So the margin alone never calls for a drain.
- **The plan takes each reading down to its aim,** and the aims decide which one governs. With no
  margin it goes by the targets, which aren't rounded.
- **An aim is out of reach if it's at or below the tap water's level, or needs more than 50 drains.**
  That reading is then planned for, and governs, by its target. So a larger margin can give fewer
  drains, and an aim that's just above the tap water's level can double them. A missed aim gets no
  warning.
- **The margin is given up if it would cost the other reading its target.** If the plan for the aims
  would leave calcium or stabilizer over a target that the plan with no margin keeps, in the same style
  and units, the page gives the plan with no margin. It says which target the aim was given up for, with
  no warning. If that reading ends over its target either way, the plan keeps to the aim.
- **The aim is named under its reading's chart, and in the copy,** whether or not it's met. The charts'
  lines and badges, the warnings and the word on a missed target at the reopening go by the targets.

### The timetable

- **It needs a start date.** Until there is one, the rest of its section is ignored, and one line on
  the screen offers it. That line isn't copied or printed. A plan with no drains has neither.
- **Each drain is pumped out, refilled, mixed and tested,** each step as early as it can be. The pump
  pauses outside working hours, and so does a hose that may not run unattended. A mix has to start in
  working hours, and a test is made in them. Each length is rounded up to a minute.
- **The minutes that work starts and ends are both working hours.** From 8:00 to 17:00 the pump runs
  for 9 hours. At 17:00 the pool may fill with no timer, a mix may start and a test may be made. But a
  step starts when it first runs, so a pump that's ready at 17:00 starts on the next working day.
- **Holidays and clock changes are ignored,** so every day has 24 hours. No date is compared with
  today's, so the latest start may be in the past.
- **The pool reopens at the last test.** The days closed count that day and the day of the first
  pumping. If there would be more than 366, the page says just that. If calcium or stabilizer ends
  over its target, the reopening says so. Salt that ends over its own is left to the advice on salt.
- **The water is below full from the start of a pumping to the end of its refill.** Each drain is a
  stretch of its own, even with no mixing time.
- **Each test gives the levels to expect,** with salt for a saltwater pool. They're rounded as in the
  table of drains, but the last test's salt is its level once any has been added.
- **"Before you start" names what to enter again after a test.** That's calcium and stabilizer, salt for
  a saltwater pool, and the start date if there's a timetable. It doesn't follow the mixing time, and
  says to circulate until the water has mixed.
- **"Reopen by" is met at any time on that day.** One that's before the start date is missed, and
  isn't a bad entry. Met or not, the page gives the latest working day to start on.
- **A bad entry in this section takes away the timetable alone,** and its reason is copied and printed
  in its place. Nothing here changes the drains, the totals or the warnings.
- **Both dates have to be in the year 2000 or later.** An earlier one is a bad entry, since a browser
  takes a year that's typed as 27 for 0027.
- **A date that's half typed or doesn't exist counts as blank,** since that's all the browser tells
  the page. A notice names its field.
- **Undo treats each working day as a choice of its own.** A form that was saved before there was a
  timetable opens with the example's entries for it.

## What's proved

These rules are proved for every input. The proofs start at the number that's read from each field,
and stop at the rules' answers. Reading the text is only tested, and so is putting the right answer
in each sentence, total, table and drawing. The claims are in site/src/rules, unless another file is
named.

### The form

These claims are in entry/form.stet.

- **The plan is for what was typed:** the limit, the shape, the readings, the margin, the flow, the
  price and the chosen style of drains.
- **A form gets either a plan or a reason.** It's refused only if a needed field has no number in its
  range, the floor doesn't fit the pool, or the limit leaves no water in the main part.
- **Changing units keeps what each number means.** Text that couldn't be read is read in the new
  units. The drains can still shift a little, since a tape's marks are half inches or centimeters.
- **Undo brings back what a reset replaced,** but keeps any entry or choice that now differs from the
  example's. For the timetable's entries, that's proved if none has changed since the reset, and
  otherwise only tested.
- **A form is called the example only if it has all of the example's numbers and choices.** The
  example is still called that in other units.

### The water

- **Volume follows the floor's slope.** At every waterline, a rectangle or an L holds what geometry
  says, to a cubic micrometer, whatever its wing's depth. A curved pool's volumes are only tested,
  and the other rules take them as right.
- **A deeper drain never leaves more water,** in any shape. Below the deep end's floor, only a deeper
  wing holds any.
- **Each refill's level is the exact mix of old and new water,** rounded up by less than a millionth
  of a ppm. So a plan that would land exactly on a target may go one mark of the tape deeper.
- **Rounding a level up for the screen never moves it across its target or its aim**
  (views/wording.stet).

### The drains

A reading here is calcium or stabilizer. A target or an aim is *in reach* if it's above the tap
water's level, and 50 drains to the limit would get there. A reading's *goal* is its aim, if it has
one in reach and the margin isn't given up, and otherwise its target.

- **A plan is a whole number of drains, and none is deeper than the limit.** None empties the pool or
  reaches the deep end's floor, even if a wing is deeper.
- **A plan brings a reading down to any target that's in reach,** whatever the margin, and to any aim
  that's in reach, unless the margin is given up. That's for a reading that starts over its target. Tap
  water can push any other over its target.
- **No fewer drains within the limit would meet the goals that are in reach,** whatever their depths.
- **The drains are in the chosen style, and stop at the limit or at a mark of the tape.** With "Shorter
  last drain", the rest go to the limit, and stopping the last at a shallower mark would miss a goal.
  With "Equal drains", all are alike, and stopping them all at a shallower mark would miss one.
- **The reading that needs the most drains for its goal governs,** leaving aside one that's out of
  reach. If both need as many, it's the one that needs more of the water replaced. If that ties too,
  both govern.
- **The waterlines are the plan's drains.** They name each drain once, in order, at its own depth.
  There are at most two lines, and the second is the shallower.

### The margin

- **A reading has an aim if there's a margin and it's over its target today,** and not otherwise. The
  aim is the highest whole ppm that leaves the margin to spare.
- **With no margin, the plan goes by the targets as they were typed.**
- **The margin alone never calls for a drain.** It can deepen a plan's drains or add to them, but it
  never changes whether there are any.
- **A margin never leaves calcium or stabilizer over a target that the plan with no margin keeps.**
- **The margin is given up only if keeping to the aims would do that,** to the reading that's named.
  The drains are then those of the plan with no margin, and both readings end within their targets.

### The warnings

- **A target at or below the tap water's level is never reported as reached.** A reading above such
  a target stays above it after any number of partial drains. For salt, that's only tested.
- **Calcium or stabilizer gets a warning if it ends over its target,** and not otherwise. "No drain is
  needed" is the headline when both are within their targets today, and only then (views/wording.stet).
- **A missed target gets the right one of three reasons.** It needs purer water, if the reading is
  over it and it's at or below the tap's level. It needs too many drains, if it's above that level but
  50 wouldn't reach it. Or the reading starts within it, and tap water that's over it pushes it over.
- **A reading that's said to stay within its target does so after every refill.**
- **There's a warning of a bare floor if a drain reaches the shallow end's floor or a wing's,** and not
  otherwise (views/wording.stet). That it names the right floor is only tested.

### The supplies

- **The fresh water is what it takes to fill the pool from each waterline.** Its time is rounded up
  to a minute, and its cost to the nearest cent.
- **The salt to add is the least that brings the pool to its target,** to a milligram, after the last
  refill or with no drains. The salt that's lost is the least that brings it back to today's level.
- **There's advice on salt for today when a saltwater pool needs no drain,** and only then
  (views/wording.stet).

### The steps and the dates

The steps' times are proved. Taking the last test as the reopening, and counting the days closed,
are only tested. The rules on 366 days, "Reopen by" and the latest start rely on those.

- **Nothing in the timetable's section changes the plan or takes it away** (entry/form.stet). That it
  leaves the totals and the warnings on the page alone is only tested.
- **The timetable is for what was entered, and for the plan's own drains** (entry/timing.stet and
  entry/outcome.stet).
- **A plan with drains and a start date gets a timetable,** unless an entry is bad or the pool would
  be closed for more than 366 days. It then gets that reason instead (entry/outcome.stet). That the
  reason names the right entry is only tested.
- **Once there's a start date, a year before 2000 in either date is a bad entry** (entry/timing.stet).
- **Nothing that needs the caretaker falls outside working hours.** The pump, and a hose that's
  watched, run only in them. Each mix starts in them, and each test is made in them.
- **A refill that ends outside working hours is marked for a timer,** and a watched hose never is.
  That no other refill is marked is only tested.
- **Every step gets the time that it needs, rounded up to a minute, and is as early as the rules
  allow.** None starts before the start date, or before the one before it has ended.
- **"Longest below full" is the longest time from the start of a pumping to the end of its refill.**
- **"Reopen by" is met if the pool reopens on or before that day,** and is otherwise missed
  (entry/outcome.stet).
- **The latest start is a working day that reopens the pool in time, and no later start does.** That
  the search for it comes to an end is only tested.

## What's only tested

- The volumes of curved pools. They're compared with answers worked out by hand, and every outline
  is compared with a slow model, to within 0.01% of the full pool.
- Turning a field's text into a number, the limit included. That covers each field's unit and range,
  which fields are needed, what counts as blank, and that the tape has a mark at each half inch or
  centimeter.
- Turning numbers into text, which covers converting units and counting bags. A depth is written
  to a thousandth of an inch or a centimeter, and never reads back as deeper. A number that's typed
  with up to three decimals is written as itself, a level in full, and a weight to within half a
  percent or 5 grams.
- All that the page shows, such as the advice for each reason. Its tests read back the sentences, the
  totals, the table, the drawings and the copied plan, and check that each label leads to its field.
  They also check that the copy has the page's warnings, its advice on salt and where each reading
  ends, and that following that advice leads to the level that it names, with or without drains. The
  wing's label is measured in a browser, to see that it fits a phone and hides no other.
- The calendar: which weekday and date a day is, and how dates and times are written. The timetable
  and the latest start are also compared with a slow model that goes minute by minute. Page tests
  read back the steps, the salt and the levels in them, and the copied and printed timetable. Another
  enters what each test expects, and checks that the pool still gets the salt that it needs.
- The printout. The scripts in test/ have Chromium make PDFs on Letter and A4, and check that each row,
  sentence and label of the plan can be read on one sheet. The one in slow/ does that for every number
  of drains, and is run by hand. Other fonts, margins and browsers will break the pages elsewhere.
- Saving, and opening a form that was saved with no wing depth, no timetable or no margin.

## What's checked as it runs

Apart from a curved pool's areas, which come from floats, it's proved that making a plan from a form
can't panic. Those areas, the total of the water, the timetable's sums and the views' arithmetic are
checked on every call, and panic if they're out of range. The tests try them on the largest pools,
the slowest flows and the first and last dates that can be entered.

## What it takes for granted

The floor has a level shallow end, one even slope and a level deep end, any of which may have no
length. Walls are vertical, and steps and benches are ignored. The water mixes fully after each
refill, and there's no rain or evaporation. Each figure is rounded by itself, so the table's rows may
differ slightly from the totals. A pool may be up to 500 ft long or wide, and 50 ft deep. The page
can't tell what depth of drain is safe.

## The code

| In site/src | What it has |
|-|-|
| rules/ | The geometry, the dilution, the plan and its timetable, with their claims |
| entry/ | Units, and how typed text becomes a plan, a timetable or a list of problems, with its claims |
| worksheet.stet | The saved form, and what follows from it |
| views/ | The form, the cross-section, the charts, the tables and the reopening |

It uses Stet's look, icons, toasts and data_table. It leaves out tabs, since the whole plan is meant
to be read and printed together; tooltips, since a hint under its field works on a phone too; dialog,
since Reset can be undone; and zoomable, since the cross-section fits any screen.
