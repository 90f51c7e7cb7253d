import icons { Icon }
import ../entry/form { Estimate }
import ../entry/units { percent }
import ../rules/dilution { Reading }
import ../rules/supplies { total_water }
import ./wording

pub view Totals(estimate: Estimate) {
  (tap, chosen) = (estimate.tap, estimate.units)
  water = total_water(estimate.plan)
  refill = wording.refill_text(estimate, water)

  <dl class="totals">
    <div id="total-water">
      <dt><Icon name={icons.droplets}/>"Fresh water"</dt>
      <dd>{refill.water}</dd>
      <dd>"{percent(water, estimate.plan.job.pool.volume())} of the pool"</dd>
    </div>
    <div id="total-time">
      <dt><Icon name={icons.clock}/>"Refill time"</dt>
      <dd>{refill.time}</dd>
      <dd>"at {chosen.show(:flow, tap.flow)}"</dd>
    </div>
    <div id="total-cost">
      <dt><Icon name={icons.receipt}/>"Water cost"</dt>
      <dd>{refill.cost}</dd>
      <dd>"at {chosen.price(tap.price)}"</dd>
    </div>
    if estimate.salt is some(salt) { <SaltTotal estimate={estimate} salt={salt}/> }
  </dl>
}

view SaltTotal(estimate: Estimate, salt: Reading) {
  <div id="total-salt">
    <dt><Icon name={icons.package}/>"Salt to add"</dt>
    if estimate.salt_dose() is some(dose) {
      <dd>{estimate.units.weight(dose)}</dd>
      <dd>{estimate.units.bags(dose)}</dd>
    } else {
      <dd>"None"</dd>
      <dd>"It ends at {wording.forecast(estimate.plan.final_level(salt), salt)} ppm"</dd>
    }
  </div>
}
