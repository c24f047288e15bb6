import site
import widgets/shortcuts
import widgets/tooltips { Tooltips }
import ./desk
import ./hand
import ./keys
import ./views/controls { Controls }
import ./views/deliveries { Deliveries }
import ./views/figures { Balance, Border, Logbook }
import ./views/help { Help }
import ./views/news { Bulletin }
import ./views/outlook { Outlook }
import ./views/picker { Picker }
import ./views/pipeline { Pipeline }
import ./views/recommendation { Recommendation }
import ./views/report { ShiftOver }
import ./views/reserve { ReserveForm }
import ./views/toolbar { Toolbar }
import ./views/trip { Trip }
import ./views/trouble { Trouble }
import ./views/what_if { WhatIf }

// The searches run several times faster as Wasm.
const config = site.Config {
  wasm: [
    "site/src/planner/homes", "site/src/planner/loads", "site/src/planner/making_up",
    "site/src/planner/search", "site/src/planner/sliders",
  ],
}

type Overlay = picker | help

var overlay: Overlay? = none

// The shift doesn't run on behind a dialog.
fn open(chosen: Overlay) {
  desk.pause()
  @overlay = chosen
}

view Page() {
  var listener = shortcuts.Listener()

  fn hear(event: KeyEvent) {
    action = @listener.press(event, keys.commands) else return
    if action == :help { open(:help) } else { keys.run(action) }
  }

  <div
    class="console"
    on.keydown={hear(event)}
    on.pointerdown={hand.press(event)}
    on.pointerup={hand.lift(event)}
  >
    <Toolbar on.pick={open(:picker)} on.help={open(:help)}/>
    <Bulletin/>
    <main>
      <div class="picture"><Pipeline/></div>
      <div class="side">
        <div class="urgent" tabindex="-1"><Decision/><Border/></div>
        <div class="extras">
          if not desk.shift.is_over() {
            <ReserveForm key={desk.shift.seed}/>
            <WhatIf key={desk.shift.seed}/>
            <Trouble key={desk.shift.seed}/>
          }
          <Balance/>
          <Logbook/>
        </div>
      </div>
      <div class="charts"><Outlook/><Controls/></div>
      <div class="accounts"><Deliveries/></div>
    </main>
    if @overlay == :picker { <Picker on.close={@overlay = none}/> }
    if @overlay == :help { <Help on.close={@overlay = none}/> }
    <Tooltips/>
  </div>
}

// Whatever the dispatcher has to decide next.
view Decision() {
  if desk.shift.is_over() {
    <ShiftOver on.another={open(:picker)}/>
  } else if desk.tripped is some(station) {
    <Trip station={station}/>
  } else {
    <Recommendation/>
  }
}
