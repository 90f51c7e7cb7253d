#!/usr/bin/env node
// A plan of any length is whole on paper, with a timetable or without. This takes a few minutes.
//     stet build && SITE=site/tmp/site slow/every_length_on_paper.mjs
import { checkPrintouts } from "../test/support/sheets.mjs";

// The example's pool is 66.75 in deep on average, and may keep 170/770 of its water.
const limitFor = drains => (66.75 * (1 - (170 / 770) ** (1 / (drains - 0.5)))).toFixed(3);
const times = drains => ["once", "twice"][drains - 1] ?? `${drains} times`;

await checkPrintouts(Array.from({ length: 50 }, (_, index) => index + 1).flatMap(drains => {
  return ["", "2027-05-03"].map(start_date => ({
    entries: { limit: limitFor(drains), start_date },
    has: [`Drain and refill ${times(drains)}`],
  }));
}));
