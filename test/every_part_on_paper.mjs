#!/usr/bin/env node
// Each part that a plan can have is whole on paper. The warnings move the breaks between sheets,
// and the largest figures make the tables as wide as they get.
import { checkPrintouts } from "./support/sheets.mjs";

const start_date = "2027-05-03", reopen_by = "2027-05-04";
const hardWater = { calcium_tap: "400", margin: "10" };
const largest = { length: "500", width: "500", deep: "50", limit: "150", calcium_now: "50,000", salt_now: "50,000", price: "1000" };

await checkPrintouts([
  { entries: { calcium_now: "300", stabilizer_now: "40" }, has: ["No drain is needed"] },
  { entries: { ...hardWater, stabilizer_tap: "60" }, has: ["Partial drains won't do it"] },
  { entries: { limit: "" }, has: ["The plan needs a little more"] },
  { entries: { start_date, pump_flow: "", mixing_time: "" }, has: ["The timetable needs a little more"] },
  { entries: { start_date, pump_flow: "0.5" }, has: ["more than 366 days"] },
  { entries: { ...hardWater, start_date, reopen_by, limit: "42" }, has: ["can't reach 350", "uncovers", "won't reopen"] },
  { entries: { ...hardWater, start_date, reopen_by, wing_depth: "1" }, press: ["L-shape"], has: ["the wing's floor"] },
  { entries: { start_date, limit: "20" }, press: ["Meters, liters", "Equal drains"], has: ["cm each time"] },
  { entries: { start_date, limit: "2" }, width: 390, has: ["Drain and refill 50 times"] },
  { entries: largest, has: ["Drain by drain"] },
  { entries: { ...largest, flow: "0.000001", salt_tap: "49,999.5" }, has: ["Drain by drain"] },
]);
