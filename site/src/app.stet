// A calculator for diluting a pool's minerals by partial drains.
import site
import widgets/toasts
import ./views/answer { Answer, JumpToAnswer }
import ./views/questions { Questions }

const config = site.Config { base: "./" }

view Page() {
  <main>
    <div class="sidebar">
      <header>
        <h1>"Drain and Refill the Pool"</h1>
        <p class="muted">
          "Too much calcium or stabilizer? Enter your pool's numbers to find how far to lower the water, and how many times."
        </p>
      </header>
      <Questions/>
      <JumpToAnswer/>
    </div>
    <Answer/>
  </main>
  <toasts.ToastList/>
}
