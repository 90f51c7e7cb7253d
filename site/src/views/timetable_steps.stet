// The timetable's steps, with a row for each drain.
import extra/data_table
import ../entry/form { Estimate }
import ../entry/outcome { Closure }
import ./timetable_wording { Chore, ChoreText }

pub view TimetableSteps(estimate: Estimate, closure: Closure) {
  live drains = data_table.table(
    timetable_wording.drains(estimate, closure),
    row => row.name,
    columns(),
    is_paged: false,
  )

  <section class="panel" id="steps" tabindex="-1">
    <h3>"The timetable, step by step"</h3>
    <data_table.Table table={@drains} label="Timetable" class="in-pane">
      view cell(row, field) {
        if Chore.from_name(field) is some(chore) {
          <ChoreCell words={row.chores[Int(chore)]}/>
        } else {
          <b>{row.name}</b>
        }
      }
    </data_table.Table>
    <p class="muted">{timetable_wording.caveat}</p>
  </section>
}

fn columns() -> List<data_table.Column> {
  chores = Chore.all.map(chore => {
    data_table.column(chore.name, chore.label, cell_class: "wrap", has_data: false)
  })

  [data_table.column("name", "Drain", sortable: false, width: 80)] + chores
}

view ChoreCell(words: ChoreText) {
  <div class="chore">
    <span>{words.start}</span>
    if words.end is some(end) { <span>"to {end}"</span> }
    <small class="muted">{words.detail}</small>
    if words.reminder is some(reminder) { <small class="reminder">{reminder}</small> }
  </div>
}
