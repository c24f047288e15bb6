// The state of the console: the shift that's being worked, the advice for it, and its clock.
import storage
import extra/undo { History }
import ./planner/next_plan { Standing }
import ./rules/advice { Plan }
import ./rules/calendar { Day, Hour, Time, shift_hours }
import ./rules/replay
import ./rules/scenarios { Event, Scenario }
import ./rules/schedule { Control, Schedule }
import ./rules/shift { Shift }
import ./rules/shortfalls

live saved = storage.slot("shift", replay.record(Shift(:first_frost)))
pub var shift = @saved.value.restore()

// Whether each new plan is adopted without asking.
pub var is_automatic = @saved.value.is_automatic

// An edit is saved while it's still under way, so a reload has to count it as finished. If it has
// changed nothing, that includes adopting any plan that was waiting for it.
live is_unedited = @shift.schedule == @finished_schedule
live stays_automatic = @is_automatic and @is_unedited

live record = replay.Record {
  ..replay.record(@shift, is_automatic: @stays_automatic),
  schedule: if @stays_automatic and @has_advice { @plan.schedule } else { @shift.schedule },
  is_following: @is_following and @is_unedited,
  unreserved: if @proposal.unreserved == @proposal.guarded { none } else { @proposal.unreserved },
  unreserved_after_move: if @has_moved { @proposal.unreserved } else { none },
}

live has_moved = not @shift.forecast.border.days_moved_from(@shift.now()).is_empty()

// A reload takes the schedule to be the plan if plans are being adopted, so it has to be.
tested claim if @record.is_automatic and @tripped is none { @record.schedule == @plan.schedule }

// Each tab works its own shift, and the one that changed last is what a reload brings back.
task save {
  restart on @record

  @saved.set(@record)
}

// Where the dispatcher's own schedule leads.
pub live course = Plan(@shift.run, @shift.forecast, @shift.schedule)

// What has been missed so far, and what will be under that schedule.
pub live all_shortfalls = shortfalls.all(@course.projection, @shift.forecast)

// The planner's last word. next_plan.stet decides when there's a new one, and what it is.
var standing = next_plan.after_reload(@shift, @saved.value)
pub live proposal = @standing.proposal
live is_following = @standing.is_followed_by(@finished_schedule)

task adopt_opening_plan { adopt_unasked() }

pub live plan =
  advice.advise(@shift.run, @shift.forecast, @shift.schedule, @proposal, @shift.reserve)

pub live is_on_plan = @plan.schedule == @shift.schedule

// A station that has tripped, and is waiting for the dispatcher to choose a fix.
pub live tripped = @shift.forecast.awaiting_fix()

// There's no advice while a trip is unanswered, since it would assume that nothing is ever mended.
pub live has_advice = not @is_on_plan and @tripped is none

var history = History<Schedule>.new()
pub live can_undo = @history.can_undo() and not @shift.is_over()

// The schedule as it was before the stroke or the slide that's under way.
var before_edit: Schedule? = none
pub live finished_schedule = @before_edit else @shift.schedule

pub var is_playing = false
pub var is_fast = false

// The hour that the dispatcher is pointing at, which the readouts show in place of the present.
pub var inspected: Hour? = none
pub live shown_time: Time = @inspected else @shift.now()
pub live shown_hour: Hour = min(@shown_time, shift_hours - 1)

pub fn start(scenario: Scenario) {
  @shift = Shift(scenario, seed: Random.below(1_000_000))
  @history.clear()
  (@is_playing, @inspected, @before_edit) = (false, none, none)
  offer(next_plan.at_start(@shift))
}

pub fn pause() { @is_playing = false }

pub fn inspect(hour: Hour?) { @inspected = hour }

pub fn toggle_play() { @is_playing = not @is_playing and not @shift.is_over() }

pub fn toggle_speed() { @is_fast = not @is_fast }

task run_clock {
  run while @is_playing

  loop {
    await sleep(if @is_fast { 300ms } else { 1s })
    advance()
  }
}

// Runs one hour. The clock stops for anything that the dispatcher should see.
pub fn advance() {
  if @shift.is_over() { return }
  @shift.advance()
  if @shift.has_news() { @is_playing = false }
  offer(@standing.after_hour(@shift, @finished_schedule, () => @is_on_plan))
}

pub fn bring_about(event: Event) {
  replaced = @plan.schedule
  if not @shift.add(event) { return }
  @is_playing = false
  offer(@standing.after_event(@shift, replaced))
}

// A press moves just the tonnes that it names, or nothing if the shift has gone past that.
pub fn move(day: Day, tonnes: Int) {
  if tonnes <= @shift.movable(day) { bring_about(:move(day, tonnes)) }
}

// Puts up a new proposal, if there is one.
fn offer(next: Standing?) {
  @standing = next else return
  adopt_unasked()
}

pub fn adopt() {
  if not @has_advice { return }
  @history.record(@shift.schedule)
  @shift.adopt(@plan.schedule)
}

// A plan that comes during an edit waits, in case the edit ends with nothing changed.
fn adopt_unasked() {
  if @is_automatic and @before_edit is none { adopt() }
}

pub fn set_automatic(is_on: Bool) {
  @is_automatic = is_on
  if is_on { adopt() }
}

// One of the changes that make up an edit, which lasts until it's finished or canceled.
pub fn set(control: Control, value: Int, from: Time, until: Time) {
  if @before_edit is none { @before_edit = @shift.schedule }
  @shift.set(control, value, from, until)
}

pub fn finish_edit() {
  before = @before_edit.take() else return
  if before == @shift.schedule { return adopt_unasked() }
  @history.record(before)
  take_over()
}

// A dispatcher who changes the schedule by hand doesn't want it changed back unasked.
fn take_over() {
  @is_automatic = false
  offer(@standing.after_edit(@shift, @is_on_plan))
}

pub fn cancel_edit() {
  if @before_edit.take() is some(before) { @shift.adopt(before) }
  adopt_unasked()
}

// This passes over edits whose hours have all gone, since undoing one would show nothing.
pub fn undo() {
  if not @can_undo or @before_edit is not none { return }
  (current, now) = (@shift.schedule, @shift.now())
  var earlier = copy current
  while @history.undo(edit earlier) and current.then(earlier, now) == current {}
  @shift.adopt(earlier)
  take_over()
}
