// Ways to take the plan to the pool's edge, or to the board.
import icons { Icon }
import widgets/toasts
import ../entry/form { Estimate }
import ../entry/outcome { Outcome }
import ./copy_wording

pub view Sharing(estimate: Estimate, outcome: Outcome) {
  <div class="row screen-only">
    <button
      class="ghost small"
      on.click={copy_text(copy_wording.plan_and_timetable(estimate, outcome))}
    >
      <Icon name={icons.clipboard}/>"Copy plan"
    </button>
    <button class="ghost small" on.click={Window.print()}>
      <Icon name={icons.printer}/>"Print"
    </button>
  </div>
}

action copy_text(text: Text) {
  skip if running

  if await Clipboard.write(text) {
    toasts.show("Copied. You can paste it in a message.", kind: :success)
  } else {
    toasts.show("This browser wouldn't copy it.", kind: :error)
  }
}
