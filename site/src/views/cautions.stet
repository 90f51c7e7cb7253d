// What the arithmetic can't decide for the caretaker.
import ../entry/form { Estimate }
import ./wording

pub view BareFloorWarning(estimate: Estimate) {
  if wording.bare_floor(estimate.plan, estimate.units) is some(warning) {
    <p class="alert warning">{warning}</p>
  }
}

pub view Cautions(has_salt: Bool, has_timetable: Bool) {
  readings = if has_salt { "calcium, stabilizer and salt" } else { "calcium and stabilizer" }
  restart = if has_timetable {
    ", and move the start date to the next full day of pumping"
  } else {
    ""
  }

  <section class="panel">
    <h3>"Before you start"</h3>
    <ul>
      <li>
        <b>"The limit is your call."</b>
        " Groundwater can lift or crack a lowered pool, and this page can't tell you what's safe."
      </li>
      <li>
        <b>"Protect the equipment."</b>
        " Turn off the pump, the heater, the lights and any autofill before the water drops."
      </li>
      <li>
        <b>"Ask where the water may go."</b>
        " Many towns keep salty or chlorinated water out of storm drains."
      </li>
      <li>
        <b>"Close the pool."</b>
        " Keep swimmers out until it's full again, since its depth marks will be wrong."
      </li>
      <li>
        <b>"Mix, and then test again."</b>
        " Circulate after each refill until the water has mixed, which usually takes a day. Enter the new {readings} readings here to plan the rest{restart}."
      </li>
      <li>
        <b>"Rebalance at the end."</b>
        " Chlorine is diluted too, and the reading that doesn't govern may end too low."
      </li>
    </ul>
  </section>
}
