#!/usr/bin/env node
// Plans that run over several sheets lose nothing, on Letter or on A4.
import { checkPrintouts } from "./support/sheets.mjs";

const cautions = ["Before you start", "Groundwater can lift or crack a lowered pool"];
const caveat = "These times are estimates. Stop the pump at the waterline, and not by the clock.";
const underTheDrains = ["Levels are in ppm after the refill has mixed in", "after the last refill, to bring it to 3,200 ppm."];

await checkPrintouts([
  ...[["24", 4], ["12", 8], ["4", 25], ["2.5", 40]].map(([limit, drains]) => ({
    entries: { limit, start_date: "2027-05-03" },
    has: [`Drain and refill ${drains} times`, ...underTheDrains, caveat, ...cautions],
  })),
  { entries: { limit: "4" }, has: ["Drain and refill 25 times", ...underTheDrains, ...cautions] },
]);
