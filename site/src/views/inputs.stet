// The fields that numbers, dates and times are typed in.
import ../entry/any_field { AnyField }
import ../entry/field { Field }
import ../entry/units { unit_of }
import ../worksheet

pub view NumberInput(field: Field, hint: Str = "") {
  unit = unit_of(field.quantity, worksheet.current.units).symbol

  <LabeledInput field={:plan(field)} unit={unit} hint={hint} inputmode="decimal"/>
}

pub view LabeledInput(field: AnyField, unit: Str = "", hint: Str = "", ...input) {
  <div class="entry">
    <label for={field.id()}>{field.label()}</label>
    <div class="input">
      <BareInput field={field} .../>
      if not unit.is_empty() { <span id="unit-{field.id()}">{unit}</span> }
    </div>
    <Note field={field} hint={hint}/>
  </div>
}

// What's written under a field. A problem takes the place of its hint.
pub view Note(field: AnyField, hint: Str = "") {
  if worksheet.problem_with(field) is some(message) {
    <small class="danger" id="note-{field.id()}">{message}</small>
  } else if not hint.is_empty() {
    <small class="muted" id="note-{field.id()}">{hint}</small>
  }
}

// One mineral's row in the grid of readings.
pub view ReadingInputs(name: Str, fields: [Field]) {
  <b>{name}</b>
  for field in fields {
    <BareInput field={:plan(field)} aria-label={field.label} inputmode="decimal"/>
  }
  for field in fields {
    if worksheet.problem_with(:plan(field)) is some(message) {
      <small class="danger" id="note-{field.name}">"{field.label}: {message}"</small>
    }
  }
}

view BareInput(field: AnyField, ...input) {
  <input
    id={field.id()}
    autocomplete="off"
    disabled={field is :plan(number) and not worksheet.current.asks_for(number)}
    aria-invalid={worksheet.problem_with(field) is not none}
    aria-describedby="unit-{field.id()} note-{field.id()}"
    value={worksheet.text_in(field)}
    on.input={worksheet.enter(field, value)}
    ...
  />
}
