// The state of the console: the shift that's being worked, the advice for it, and its clock.
import ./planner/planner
import ./rules/advice { Plan }
import ./rules/calendar { Hour, Time, shift_hours }
import ./rules/shift { Shift }
import ./rules/shortfalls

pub var shift = Shift(:first_frost)

// Where the dispatcher's own schedule leads.
pub live course = Plan(@shift.run, @shift.forecast, @shift.schedule)

// What has been missed so far, and what will be under that schedule.
pub live all_shortfalls = shortfalls.all(@course.projection, @shift.forecast)

// The planner is too slow to run at every change, so its answer is kept for as long as it's good.
var proposal = planner.propose(@shift.run, @shift.forecast)
pub live plan = advice.recommend(@shift.run, @shift.forecast, @shift.schedule, @proposal)
pub live is_on_plan = @plan.schedule == @shift.schedule

// Whether each new plan is adopted without asking.
pub var is_automatic = false

pub var is_playing = false
pub var is_fast = false

// The hour that the dispatcher is pointing at, which the readouts show in place of the present.
pub var inspected: Hour? = none
pub live shown_time: Time = @inspected else @shift.now()
pub live shown_hour: Hour = min(@shown_time, shift_hours - 1)

pub fn inspect(hour: Hour?) { @inspected = hour }

pub fn toggle_play() { @is_playing = not @is_playing and not @shift.is_over() }

pub fn toggle_speed() { @is_fast = not @is_fast }

task run_clock {
  run while @is_playing

  loop {
    await sleep(if @is_fast { 300ms } else { 1s })
    advance()
  }
}

// Runs one hour. The clock stops for anything that the dispatcher should see.
pub fn advance() {
  if @shift.is_over() { return }
  (hour, heard, expected) = (@shift.now(), @shift.log.size, @shift.forecast)
  @shift.advance()
  if @shift.log.size > heard { @is_playing = false }
  has_strayed = @shift.schedule.hours[hour] != @proposal.hours[hour]
  if has_strayed or @shift.forecast != expected { replan() }
}

fn replan() {
  @proposal = planner.propose(@shift.run, @shift.forecast)
  if @is_automatic { adopt() }
}

pub fn adopt() { @shift.adopt(@plan.schedule) }

pub fn set_automatic(is_on: Bool) {
  @is_automatic = is_on
  if is_on { adopt() }
}
