// The form's section for the timetable.
import ../entry/timing { TimingField }
import ../entry/units { unit_of }
import ../worksheet
import ./dates { weekday_names }
import ./inputs { LabeledInput, Note }

pub view TimingQuestions() {
  units = worksheet.current.units

  <DateInput field={:start_date} hint="Blank for no timetable"/>
  <DateInput field={:reopen_by} hint="This may stay blank"/>
  <AmountInput field={:pump_flow} unit={unit_of(:flow, units).symbol} hint="For pumping out"/>
  <AmountInput
    field={:mixing_time}
    unit={unit_of(:duration, units).symbol}
    hint="After each refill"
  />
  <TimeInput field={:work_starts}/>
  <TimeInput field={:work_ends}/>
  <WorkingDays/>
  <label class="hose">
    <input
      type="checkbox"
      role="switch"
      checked={worksheet.current.timing.is_hose_unattended}
      on.change={worksheet.set_hose_unattended(checked)}
    />
    "The hose may run unattended"
  </label>
}

// Without `max`, a browser lets the year run on to six digits.
view DateInput(field: TimingField, hint: Str) {
  <LabeledInput field={:timing(field)} hint={hint} type="date" max="9999-12-31"/>
}

view TimeInput(field: TimingField) { <LabeledInput field={:timing(field)} type="time"/> }

view AmountInput(field: TimingField, unit: Str, hint: Str) {
  <LabeledInput field={:timing(field)} unit={unit} hint={hint} inputmode="decimal"/>
}

view WorkingDays() {
  field = TimingField.working_days

  <fieldset id={field.name} tabindex="-1" aria-describedby="note-{field.name}">
    <legend>{field.label}</legend>
    <div class="days">
      for day, name in weekday_names key day {
        <label>
          <input
            type="checkbox"
            aria-label={name}
            checked={worksheet.current.timing.working_days[day]}
            on.change={worksheet.set_working_day(day, checked)}
          />
          {name[..3]}
        </label>
      }
    </div>
    <Note field={:timing(field)}/>
  </fieldset>
}
