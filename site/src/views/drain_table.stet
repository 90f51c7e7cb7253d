// The plan as a table to work from, with a row for each drain.
import fields
import extra/data_table
import ../entry/form { Estimate }
import ./wording

data Row {
  drain: Text,
  drop: Text,
  water: Text,
  time: Text,
  cost: Text,
  calcium: Text,
  stabilizer: Text,
  salt: Text,
}

Row is fields.Fields

pub view DrainTable(estimate: Estimate) {
  live drains = data_table.table(
    rows(estimate),
    row => row.drain,
    columns(estimate.salt is not none),
    is_paged: false,
  )

  <section class="panel">
    <h3>"Drain by drain"</h3>
    <data_table.Table table={@drains} label="Drains" class="in-pane"/>
    <small class="muted">
      "Levels are in ppm after the refill has mixed in, and are rounded up."
    </small>
    if estimate.salt is some(salt) {
      <p id="salt-advice">{wording.salt_advice(estimate, salt)}</p>
    }
  </section>
}

fn columns(has_salt: Bool) -> List<data_table.Column> {
  var shown: List<data_table.Column> = [
    data_table.column("drain", "Step", sortable: false, width: 80),
    figures("drop", "Lower by", 92),
    figures("water", "Water", 104),
    figures("time", "Refill time", 108),
    figures("cost", "Cost", 92),
    figures("calcium", "Calcium", 80),
    figures("stabilizer", "Stabilizer", 88),
  ]
  if has_salt { shown.push(figures("salt", "Salt", 68)) }
  shown
}

fn figures(field: Str, label: Str, width: data_table.Width) -> data_table.Column {
  data_table.column(field, label, sortable: false, width: width, numeric: true)
}

fn rows(estimate: Estimate) -> List<Row> {
  plan = estimate.plan
  calcium = wording.forecasts(plan, plan.job.calcium)
  stabilizer = wording.forecasts(plan, plan.job.stabilizer)
  salt = estimate.salt.map(reading => wording.forecasts(plan, reading))

  List.filled_by(plan.drops.size, index => {
    refill = wording.refill_text(estimate, plan.job.pool.water_drained(plan.drops[index]))
    Row {
      drain: "Drain {index + 1}",
      drop: estimate.units.show(:drop, plan.drops[index]),
      water: refill.water,
      time: refill.time,
      cost: refill.cost,
      calcium: calcium[index],
      stabilizer: stabilizer[index],
      salt: if salt is some(levels) { levels[index] } else { "" },
    }
  })
}
