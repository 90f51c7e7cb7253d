// The fields that numbers, dates and times are typed in.
import ../entry/field { Field }
import ../entry/timing { TimingField }
import ../entry/units { unit_of }
import ../worksheet

pub view LabeledInput(field: Field, hint: Str = "") {
  <div class="entry">
    <label for={field.name}>{field.label}</label>
    <div class="input">
      <NumberInput field={field}/>
      <span id="unit-{field.name}">{unit_of(field.quantity, worksheet.current.units).symbol}</span>
    </div>
    <Note name={field.name} problem={worksheet.problem_with(field)} hint={hint}/>
  </div>
}

pub view TimingInput(field: TimingField, unit: Str = "", hint: Str = "", ...input) {
  <div class="entry">
    <label for={field.name}>{field.label}</label>
    <div class="input">
      <input
        id={field.name}
        autocomplete="off"
        aria-invalid={worksheet.timing_problem_with(field) is not none}
        aria-describedby="unit-{field.name} note-{field.name}"
        value={worksheet.current.timing.text(field, worksheet.current.units)}
        on.input={worksheet.enter_timing(field, value)}
        ...
      />
      if not unit.is_empty() { <span id="unit-{field.name}">{unit}</span> }
    </div>
    <Note name={field.name} problem={worksheet.timing_problem_with(field)} hint={hint}/>
  </div>
}

// What's written under a field. A problem takes the place of its hint.
pub view Note(name: Str, problem: Text?, hint: Str = "") {
  if problem is some(message) {
    <small class="danger" id="note-{name}">{message}</small>
  } else if not hint.is_empty() {
    <small class="muted" id="note-{name}">{hint}</small>
  }
}

// One mineral's row in the grid of readings.
pub view ReadingInputs(name: Str, fields: [Field]) {
  <b>{name}</b>
  for field in fields { <NumberInput field={field} aria-label={field.label}/> }
  for field in fields {
    if worksheet.problem_with(field) is some(message) {
      <small class="danger" id="note-{field.name}">"{field.label}: {message}"</small>
    }
  }
}

view NumberInput(field: Field, ...input) {
  <input
    id={field.name}
    inputmode="decimal"
    autocomplete="off"
    disabled={not worksheet.current.asks_for(field)}
    aria-invalid={worksheet.problem_with(field) is not none}
    aria-describedby="unit-{field.name} note-{field.name}"
    value={worksheet.current.text(field)}
    on.input={worksheet.enter(field, value)}
    ...
  />
}
