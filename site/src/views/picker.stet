// Asks which shift to work next.
import widgets/dialog { Dialog }
import ../desk
import ../rules/scenarios { Scenario }

pub view Picker(on.close) {
  <Dialog class="picker" aria-label="Choose a shift" on.close={on.close()}>
    <h2>"Choose a shift"</h2>
    if not desk.shift.is_untouched() and not desk.shift.is_over() {
      <p class="warning">"Starting one ends the shift that you’re working."</p>
    }
    <div class="choices">
      for scenario in Scenario.all {
        <button
          class="plain"
          aria-label={scenario.label}
          on.click={
            desk.start(scenario)
            on.close()
          }
        >
          <b>{scenario.label}</b>
          <span>{scenario.blurb}</span>
        </button>
      }
    </div>
    <footer><button on.click={on.close()}>"Cancel"</button></footer>
  </Dialog>
}
