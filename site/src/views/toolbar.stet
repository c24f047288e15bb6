// The bar along the top, with the clock and its buttons.
import icons { Icon }
import ../desk
import ../rules/calendar

pub view Toolbar(on.pick, on.help) {
  live now = desk.shift.now()
  live is_over = desk.shift.is_over()

  <header>
    <div class="title">
      <Icon name={icons.flame}/>
      <hgroup><h1>"Gas Stored in the Pipe"</h1><p>{desk.shift.scenario.label}</p></hgroup>
    </div>
    <div class="time">
      <p class="clock">"{calendar.day_of(@now).label} " <b>{calendar.clock(@now)}</b></p>
      <button class="play" disabled={@is_over} on.click={desk.toggle_play()}>
        if desk.is_playing {
          <Icon name={icons.pause}/> "Pause"
        } else {
          <Icon name={icons.play}/> "Run"
        }
      </button>
      <button disabled={@is_over} data-repeatable="" on.click={desk.advance()}>
        <Icon name={icons.step_forward}/>"One hour"
      </button>
      <button class="ghost" aria-pressed={desk.is_fast} on.click={desk.toggle_speed()}>
        <Icon name={icons.fast_forward}/>"Fast"
      </button>
    </div>
    <div class="more">
      <button class="ghost" aria-label="Shifts" on.click={on.pick()}>
        <Icon name={icons.calendar_days}/><span>"Shifts"</span>
      </button>
      <button class="ghost" aria-label="How it works" on.click={on.help()}>
        <Icon name={icons.circle_question_mark}/><span>"How it works"</span>
      </button>
    </div>
  </header>
}
