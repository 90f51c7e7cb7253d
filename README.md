# Drain and Refill the Pool

Calcium and stabilizer build up in a pool, and the remedy is to replace some of its water. This page
finds how far to lower the water, and how many times, allowing for the slope of the floor and for
what the tap water contains.

Type your pool's measurements, your deepest safe drain, and your readings and targets over the
example's, in feet and gallons or in meters and liters. The page says which reading governs, draws
each waterline in a cross-section, and gives the refill hours, the water's cost and the salt to put
back. Press Play to watch the plan, and copy or print it. Your entries stay in your browser.

It's written in Stet, whose pages are experimental. It has only been tried in Chromium.

    stet run --watch    # serves it on port 8080, and needs Node 22.15 or later
    stet test           # needs Chromium too
    stet prove
    stet release        # writes the site to site/dist

## Open questions

The spec doesn't settle these, so this is what the page does today.

- **If one target is out of reach,** it still plans for the other, under a warning.
- **If a reading is already within a target that's at or below the tap water's level,** it needs no
  drains. Refills for the other reading's sake may raise it, so the page shows where it ends, and
  warns if that's over its target. It still gives the plan.
- **If a reading needs more than 50 drains,** it counts as out of reach.
- **A limit that would empty the pool** is refused, since that isn't a partial drain.
- **Salt never governs.** It's added once, after the last refill, to reach its own target.

## The rules, and what's proved

These are proved for every input, in site/src/rules.

- **A plan is a whole number of drains, and none is deeper than the limit** or empties the pool.
- **A target at or below the tap water's level is never reported as reached.** A reading above such
  a target stays above it after any number of partial drains.
- **Volume follows the floor's slope.** Over any stretch of floor, a drain takes a full slab of
  water until the floor shows, and after that the wedge that's left shrinks with the square of its
  depth. A deeper drain never leaves more water, and a full rectangular pool holds its width times
  the area of its side wall. Beyond that, cutting a pool into those stretches is only tested.
- **A plan brings each reading that's over its target down to it,** if that target is above the tap
  water's level and 50 drains to the limit would get there. No fewer drains within the limit would
  do that, whatever their depths.
- **If there are drains, some reading governs,** and it needs every one of them.
- **Each refill's level is the exact mix of old and new water,** rounded up by less than a millionth
  of a ppm. Rounding it for the screen never moves it across its target (views/wording.stet).

## What's only tested

- The volumes of L-shaped and curved pools, and of a rectangle that's partly drained. They're
  compared with answers worked out by hand, and all but the L with a slow model, to within 0.01% of
  the full pool.
- That a drain which stops short of the limit is the shallowest that will do, to half an inch or a
  centimeter, and which reading governs when both need as many drains.
- Refill time, cost and salt.
- Reading what's typed, the limit included, converting units, and saving.
- All that the page shows. Its tests read back the sentences, the totals, the table and the drawings.

## What it takes for granted

The floor has a level shallow end, one even slope and a level deep end, any of which may have no
length. Walls are vertical, and steps and benches are ignored. An L's wing is as deep as the shallow
end. The water mixes fully after each refill, and there's no rain or evaporation. Each figure is
rounded by itself, so the table's rows may differ slightly from the totals. A pool may be up to 500
ft long or wide, and 50 ft deep. The page can't tell what depth of drain is safe.

## The code

| In site/src | What it has |
|-|-|
| rules/ | The geometry, the dilution and the plan, with their claims |
| entry/ | Units, and how typed text becomes a plan or a list of problems |
| worksheet.stet | The saved form, and what follows from it |
| views/ | The form, the cross-section, the charts and the table |

It uses Stet's look, icons, toasts and data_table. It leaves out tabs, since the whole plan is meant
to be read and printed together; tooltips, since a hint under its field works on a phone too; dialog,
since Reset can be undone; and zoomable, since the cross-section fits any screen.
