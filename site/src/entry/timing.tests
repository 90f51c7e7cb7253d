const started = Timing { start_date: "2027-05-03" }

fn started_with(field: TypedField, text: Str, units: Units = :us) -> Timing {
  var timing = started
  timing.enter(field, text, units)
  timing
}

fn complaints(timing: Timing, units: Units = :us) -> List<Text> {
  timing.problems(units).map(it => "{it.field.name}: {it.message}")
}

// 50 gallons are 189.2705892 liters.
test "the example's entries are read" {
  week = Week { days: [true, true, true, true, true, false, false], starts: 480, ends: 1020 }
  routine = Routine { week, pump_flow: 189_270_589_200, mixing: 1440, is_hose_unattended: true }
  expect started_with(:reopen_by, "2027-05-28").request(:us)
    == Request { start_day: 20_941, last_day: 20_966, routine }
}

test "the pump's flow is read in the units that it was typed in" {
  expect started_with(:pump_flow, "1,250", units: :metric).request(:us)?.routine.pump_flow
    == 1_250_000_000_000
}

test "the mixing time is rounded up to a minute" {
  (text, minutes) =
    each(("0", 0), ("0.000001", 1), ("0.1", 6), ("1,5", 90), ("1.51", 91), ("168", 10_080))
  expect started_with(:mixing_time, text).request(:metric)?.routine.mixing == minutes
}

test "a bad entry is told why" {
  (field, text, message) = each(
    (TimingField.start_date, "2027-02-29", "Enter a date."),
    (TimingField.reopen_by, "soon", "Enter a date."),
    (TimingField.reopen_by, "1999-12-31", "Enter the whole year, 2000 or later."),
    (TimingField.pump_flow, "", "Fill this in."),
    (TimingField.pump_flow, "0", "Enter more than 0."),
    (TimingField.pump_flow, "10,001", "Enter at most 10,000 gal/min."),
    (TimingField.mixing_time, "abc", "Enter a number."),
    (TimingField.mixing_time, "-1", "This can't be negative."),
    (TimingField.mixing_time, "168.000001", "Enter at most 168 hours."),
    (TimingField.work_starts, "", "Enter a time."),
    (TimingField.work_ends, "", "Enter a time."),
    (TimingField.work_ends, "08:00", "Enter a time after work starts."),
    (TimingField.work_ends, "07:59", "Enter a time after work starts."),
  )
  expect complaints(started_with(field, text)) == ["{field.name}: {message}"]
  expect started_with(field, text).request(:us) fails TimingProblem { .. }
}

test "a working day may be one minute long, and a reopening may be due before the start" {
  expect complaints(started_with(:work_ends, "08:01")) == []
  expect complaints(started_with(:reopen_by, "2000-01-01")) == []
}

test "with no start date, the other entries are ignored" (timing: Timing) {
  blank = Timing { ..timing, start_date: "" }
  expect complaints(blank) == [] and blank.request(:us) is none
}
