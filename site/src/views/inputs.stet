// The fields that numbers are typed in.
import ../entry/field { Field }
import ../entry/units { unit_of }
import ../worksheet

pub view LabeledInput(field: Field, hint: Str = "") {
  <div class="entry">
    <label for={field.name}>{field.label}</label>
    <div class="input">
      <NumberInput field={field}/>
      <span id="unit-{field.name}">{unit_of(field.quantity, worksheet.current.units).symbol}</span>
    </div>
    if worksheet.problem_with(field) is some(message) {
      <small class="danger" id="note-{field.name}">{message}</small>
    } else if not hint.is_empty() {
      <small class="muted" id="note-{field.name}">{hint}</small>
    }
  </div>
}

// One mineral's row in the grid of readings.
pub view ReadingInputs(name: Str, fields: [Field]) {
  <b>{name}</b>
  for field in fields { <NumberInput field={field} aria-label={field.label}/> }
  for field in fields {
    if worksheet.problem_with(field) is some(message) {
      <small class="danger" id="note-{field.name}">"{field.label}: {message}"</small>
    }
  }
}

view NumberInput(field: Field, ...input) {
  <input
    id={field.name}
    inputmode="decimal"
    autocomplete="off"
    disabled={not worksheet.current.asks_for(field)}
    aria-invalid={worksheet.problem_with(field) is not none}
    aria-describedby="unit-{field.name} note-{field.name}"
    value={worksheet.current.text(field)}
    on.input={worksheet.enter(field, value)}
    ...
  />
}
