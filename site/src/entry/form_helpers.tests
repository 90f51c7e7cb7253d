// What tests share to draw a form's salt, and to read a written number back.
import ./form { Form }

pub type SaltPpm = Int where 0 <= it <= 6000

pub fn example_with_salt(now: SaltPpm, tap: SaltPpm, target: SaltPpm) -> Form {
  var form = Form.example()
  form.enter(:salt_now, "{now}")
  form.enter(:salt_tap, "{tap}")
  form.enter(:salt_target, "{target}")
  form
}

// The number that a text begins with, as in "1,464 lb". It's read apart from the page's own code.
pub fn first_figure(text: Str) -> F64 {
  text.cut(' ').0.replace(",", "").to_float() else panic("that isn't a number")
}
