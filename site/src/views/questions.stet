// The form, in the order that a caretaker would gather its numbers.
import ../entry/form { OutlineChoice }
import ../entry/units { Units }
import ../rules/pool { Pool }
import ../worksheet
import ./inputs { NumberInput, ReadingInputs }
import ./timing_questions { TimingQuestions }

pub view Questions() {
  <div class="questions">
    <div class="row">
      <UnitsChoice/>
      <button
        class="ghost end"
        disabled={worksheet.is_example}
        on.click={worksheet.return_to_example()}
      >
        "Reset"
      </button>
    </div>
    <PoolQuestions/>
    <WaterQuestions/>
    <RefillQuestions/>
    <section>
      <h2>"The timetable"</h2>
      <div class="pairs"><TimingQuestions/></div>
    </section>
  </div>
}

view UnitsChoice() {
  <div class="segmented" role="group" aria-label="Units">
    for choice in Units.all {
      <button
        aria-pressed={choice == worksheet.current.units}
        on.click={worksheet.set_units(choice)}
      >
        {choice.label}
      </button>
    }
  </div>
}

table outline_icon(choice: OutlineChoice) -> Str {
  :rectangle => "M3 5H41V23H3Z"
  :ell       => "M3 3H41V17H18V26H3Z"
  :rounded   => "M12 5H32A9 9 0 0 1 32 23H12A9 9 0 0 1 12 5Z"
  :oval      => "M4 14A18 11 0 0 1 40 14A18 11 0 0 1 4 14Z"
}

view PoolQuestions() {
  <section>
    <div class="row">
      <h2>"The pool"</h2>
      if worksheet.pool_shape is some(shape) {
        volume = worksheet.current.units.volume(Pool(shape).volume())
        <p class="holds">"It holds " <b>{volume}</b></p>
      }
    </div>
    <div class="outlines" role="group" aria-label="Shape">
      for choice in OutlineChoice.all {
        <button
          aria-pressed={choice == worksheet.current.outline}
          on.click={worksheet.set_outline(choice)}
        >
          <svg viewBox="0 0 44 28" aria-hidden="true"><path d={outline_icon(choice)}/></svg>
          {choice.label}
        </button>
      }
    </div>
    <div class="pairs">
      <NumberInput field={:length}/>
      <NumberInput field={:width}/>
      if worksheet.current.outline is :ell {
        <NumberInput field={:wing_length} hint="Along the pool's side"/>
        <NumberInput field={:wing_width} hint="How far it juts out"/>
        <div class="wide">
          <NumberInput
            field={:wing_depth}
            hint="Leave it blank if it's as deep as the shallow end"
          />
        </div>
      }
      <NumberInput field={:shallow} hint="From the water's surface"/>
      <NumberInput field={:deep} hint="At the deepest point"/>
      <NumberInput field={:shelf} hint="From the wall to the slope"/>
      <NumberInput field={:slope} hint="Measured along the deck"/>
    </div>
    <NumberInput field={:limit} hint="How far the surface may go below its normal level"/>
  </section>
}

view WaterQuestions() {
  <section>
    <h2>"The water"</h2>
    <div class="readings">
      <span class="muted">"In ppm"</span>
      <span>"Pool"</span>
      <span>"Tap water"</span>
      <span>"Target"</span>
      <ReadingInputs name="Calcium" fields={[:calcium_now, :calcium_tap, :calcium_target]}/>
      <ReadingInputs
        name="Stabilizer"
        fields={[:stabilizer_now, :stabilizer_tap, :stabilizer_target]}
      />
      if worksheet.current.has_salt {
        <ReadingInputs name="Salt" fields={[:salt_now, :salt_tap, :salt_target]}/>
      }
    </div>
    <label>
      <input
        type="checkbox"
        role="switch"
        checked={worksheet.current.has_salt}
        on.change={worksheet.set_has_salt(checked)}
      />
      "It's a saltwater pool"
    </label>
    <small class="muted">
      "Stabilizer is cyanuric acid, or CYA. If it's off your kit's scale, mix the sample half and half with tap water, and double the result."
    </small>
    <NumberInput field={:margin} hint="How far under the calcium and stabilizer targets to aim"/>
  </section>
}

view RefillQuestions() {
  <section>
    <h2>"The refill"</h2>
    <div class="pairs">
      <NumberInput field={:flow} hint="Time it with a bucket"/>
      <NumberInput field={:price} hint="With any sewer charge"/>
    </div>
  </section>
}
