import ../rules/measures { centimeter, foot, inch }

fn example_with(field: Field, text: Str) -> Form {
  var form = Form.example()
  form.enter(field, text)
  form
}

fn complaints(form: Form) -> List<Text> {
  form.problems().map(it => "{it.field.name}: {it.message}")
}

test "the example makes a plan" {
  expect Form.example().estimate().plan.drops == [24 * inch, 24 * inch, 24 * inch, 11 * inch]
}

test "a limit is read in the units that it was typed in" {
  var form = Form { ..Form.example(), units: :metric }
  form.enter(:limit, "50")
  form.units = :us
  expect form.estimate().plan.drops.max() == 50 * centimeter
}

test "a limit may have an inch mark" {
  expect example_with(:limit, "24\"").job() == Form.example().job()
}

// To get from 950 to 775 ppm, 22.7% of the water has to go, which is 15.17 in or 38.53 cm.
test "a short drain stops at a half inch, or at a centimeter" {
  var form = example_with(:calcium_target, "775")
  form.enter(:stabilizer_target, "160")
  expect form.estimate().plan.drops == [31 * inch / 2]
  expect Form { ..form, units: :metric }.estimate().plan.drops == [39 * centimeter]
}

test "a beach entry, free water and any level may be 0" {
  refused = Field.all.filter(field => not example_with(field, "0").problems().is_empty())
  expect refused == [:length, :width, :deep, :limit, :flow]
}

test "a field that's wrong by itself is told why" {
  expect complaints(example_with(:width, " ")) == ["width: Fill this in."]
  expect complaints(example_with(:price, "free")) == ["price: Enter a number."]
  expect complaints(example_with(:salt_tap, "-1")) == ["salt_tap: This can't be negative."]
  expect complaints(example_with(:flow, "0")) == ["flow: Enter more than 0."]
  expect complaints(example_with(:length, "501")) == ["length: Enter at most 500 ft."]
}

test "the slowest flow that can be typed is one that the rules take" {
  var form = Form { ..Form.example(), units: :metric }
  form.enter(:flow, "0.000001")
  expect form.estimate().tap.flow == 1000
  form.enter(:flow, each("0.0000009", "1e-7"))
  expect form.estimate() fails Problem { field: :flow, .. }
}

test "a margin may have decimals, and a blank one is 0" {
  (text, millionths) = each(("", 0), (" ", 0), ("2.5", 2_500_000), ("25", 25_000_000))
  form = Form { ..example_with(:margin, text), units: each(Units.all) }
  expect complaints(form) == [] and form.estimate().plan.job.margin == millionths
}

// One drain of 15.5 in leaves 771.1 ppm, and it takes 16 in to get under 771.
test "a target with decimals is only rounded down if there's a margin" {
  var form = example_with(:calcium_target, "771.5")
  form.enter(:stabilizer_target, "160")
  expect form.estimate().plan.drops == [31 * inch / 2]
  form.enter(:margin, "0.000001")
  expect form.estimate().plan.drops == [16 * inch]
}

test "measurements have to fit together" {
  expect example_with(:deep, "3").estimate() fails Problem { field: :deep, .. }
  expect example_with(:length, "44.9").estimate() fails Problem { field: :slope, .. }
  expect example_with(:limit, "96").estimate() fails Problem { field: :limit, .. }
  expect complaints(example_with(:length, "45")) == []
    and complaints(example_with(:limit, "95.9")) == []

  var all_shallow = example_with(:shelf, "60")
  all_shallow.enter(:slope, "0")
  expect all_shallow.estimate() fails Problem { field: :shelf, .. }
}

test "a measurement that doesn't fit is told what it has to fit" {
  expect complaints(example_with(:length, "44"))
    == ["slope: The shallow end and the slope come to 45 ft, which is longer than the pool."]
  expect complaints(example_with(:limit, "120"))
    == ["limit: That would empty the pool. A partial drain has to be less than 96 in."]
}

fn ell_with_wing(depth: Str) -> Form { Form { ..example_with(:wing_depth, depth), outline: :ell } }

test "an L's drains follow its wing's depth" {
  (depth, last) = each(("", 10), (" ", 10), ("3'6\"", 10), ("8", 34), ("1.5", 5))
  expect ell_with_wing(depth).estimate().plan.drops
    == [24 * inch, 24 * inch, 24 * inch, last * inch / 2]
  expect ell_with_wing("12").estimate().plan.drops == List.filled(4, 24 * inch) + [3 * inch]
}

test "a wing may be from 0 to 50 ft deep, and a blank one follows the shallow end" {
  (text, feet) = each(("0", 0), ("50", 50), ("", 5))
  var form = ell_with_wing(text)
  form.enter(:shallow, "5")
  expect form.estimate().plan.job.pool.shape.outline
    == :ell(Wing { length: 20 * foot, width: 15 * foot, depth: feet * foot })
  expect complaints(ell_with_wing("-1")) == ["wing_depth: This can't be negative."]
}

test "a bad shallow depth isn't blamed on a blank wing" {
  var form = ell_with_wing("")
  form.enter(:shallow, "")
  expect complaints(form) == ["shallow: Fill this in."]
}

test "the limit has to leave water in the main part, however deep the wing is" {
  var form = ell_with_wing("12")
  form.enter(:limit, "95.9")
  expect complaints(form) == []
  form.enter(:limit, "96")
  expect complaints(form) == [
    "limit: That would empty the pool, apart from its wing. A partial drain has to be less than 96 in.",
  ]
  form.enter(:limit, "144")
  expect complaints(form)
    == ["limit: That would empty the pool. A partial drain has to be less than 96 in."]
}

test "other shapes ignore the wing's depth" {
  outline = each(OutlineChoice.rectangle, OutlineChoice.rounded, OutlineChoice.oval)
  form = Form { ..example_with(:wing_depth, each("12", "abc", "51")), outline }
  expect complaints(form) == [] and form.job() == Form { ..Form.example(), outline }.job()
}

test "a field that isn't needed may be blank" {
  var form = Form { ..example_with(:deep, "3.5"), has_salt: false }
  form.enter(
    each(
      Field.shelf, Field.slope, Field.wing_length, Field.wing_width, Field.salt_now, Field.salt_tap,
      Field.salt_target,
    ),
    "",
  )
  expect complaints(form) == [] and form.estimate().salt is none
}

test "a saved form may lack the wing's depth or the margin, and any other gap is a blank" {
  field = each(Field.all)
  var form = Form { ..Form.example(), outline: :ell }
  _ = form.entries.swap_remove(field)
  expect form.text(field) == if field is :margin { "0" } else { "" }
  if field is :wing_depth | :margin {
    expect complaints(form) == [] and form.job() == ell_with_wing("").job()
  } else {
    expect complaints(form) == ["{field.name}: Fill this in."]
  }
}

test "changing units converts what's shown, and not what's meant" {
  metric = Form { ..Form.example(), units: :metric }
  expect [metric.text(:length), metric.text(:limit), metric.text(:flow)]
    == ["18.288", "60.96", "75.708"]
  expect metric.job() == Form.example().job()
}

test "any choice but the units makes a form differ from the example" (
  units: Units,
  outline: OutlineChoice,
  has_salt: Bool,
  style: Style,
) {
  var form = Form { ..Form.example(), outline, has_salt, style }
  form.change_units(units)
  expect form.is_example() == (outline is :rectangle and has_salt and style is :least_water)
}

test "an entry differs from the example until it's put back, in whichever units" {
  (field, units) = (each(Field.all), each(Units.all))
  var form = Form.example()
  form.change_units(units)
  form.enter(field, each("1", "abc"))
  expect not form.is_example()

  // The same figures are another amount in another unit.
  form.enter(field, field.example)
  expect form.is_example()
    == (units is :us or field.quantity is :level | :percent or field is :wing_depth)
}

table Typed | text: Str {
  blank     | ""
  zero      | "0"
  speck     | "0.00001"
  small     | "0.3"
  usual     | "7"
  deepest   | "50"
  longest   | "500"
  dearest   | "1000"
  strongest | "50000"
}

test "a form has either a plan within its limit, or a problem to show" (
  edits: List<(Field, Typed)>,
  units: Units,
  outline: OutlineChoice,
  style: Style,
) {
  var form = Form { ..Form.example(), units, outline, style }
  for (field, typed) in edits { form.enter(field, typed.text) }

  estimate = form.estimate() catch problem {
    expect form.problems().has(problem)
    return
  }

  limit = form.amount(:limit)
  expect form.problems().is_empty() and estimate.plan.drops.all(drop => drop <= limit)
}
