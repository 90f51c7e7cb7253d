// The entries that hold up a plan or a timetable, each with a link to its field.
import ../entry/any_field { AnyField }

pub view ProblemList(problems: List<(AnyField, Text)>) {
  <ul>
    for (field, message) in problems key field.id() {
      <li>
        <button class="link" on.click={Window.focus(field.id())}>"{field.label()}:"</button>
        " {message}"
      </li>
    }
  </ul>
}
