import site
import widgets/tooltips { Tooltips }
import ./desk
import ./views/controls { Controls }
import ./views/deliveries { Deliveries }
import ./views/figures { Balance, Border, Logbook }
import ./views/news { Bulletin }
import ./views/outlook { Outlook }
import ./views/picker { Picker }
import ./views/pipeline { Pipeline }
import ./views/recommendation { Recommendation }
import ./views/report { ShiftOver }
import ./views/toolbar { Toolbar }
import ./views/trip { Trip }
import ./views/trouble { Trouble }

// The search runs several times faster as Wasm.
const config = site.Config { wasm: ["site/src/planner/search"] }

type Overlay = picker

var overlay: Overlay? = none

// The shift doesn't run on behind a dialog.
fn open(chosen: Overlay) {
  desk.pause()
  @overlay = chosen
}

view Page() {
  <div class="console">
    <Toolbar on.pick={open(:picker)}/>
    <main>
      <div class="picture"><Bulletin/><Pipeline/></div>
      <div class="side">
        <Decision/>
        <Border/>
        if not desk.shift.is_over() { <Trouble key={desk.shift.seed}/> }
        <Balance/>
        <Logbook/>
      </div>
      <div class="charts"><Outlook/><Controls/><Deliveries/></div>
    </main>
    if @overlay == :picker { <Picker on.close={@overlay = none}/> }
    <Tooltips/>
  </div>
}

// Whatever the dispatcher has to decide next.
view Decision() {
  if desk.shift.is_over() {
    <ShiftOver on.another={open(:picker)}/>
  } else if desk.tripped is some(station) {
    <Trip station={station}/>
  } else {
    <Recommendation/>
  }
}
