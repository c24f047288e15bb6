import site
import widgets/tooltips { Tooltips }
import ./desk
import ./views/controls { Controls }
import ./views/deliveries { Deliveries }
import ./views/figures { Balance, Border, Logbook }
import ./views/news { Bulletin }
import ./views/outlook { Outlook }
import ./views/pipeline { Pipeline }
import ./views/recommendation { Recommendation }
import ./views/toolbar { Toolbar }
import ./views/trip { Trip }
import ./views/trouble { Trouble }

// The search runs several times faster as Wasm.
const config = site.Config { wasm: ["site/src/planner/search"] }

view Page() {
  <div class="console">
    <Toolbar/>
    <main>
      <div class="picture"><Bulletin/><Pipeline/></div>
      <div class="side">
        if desk.tripped is some(station) { <Trip station={station}/> } else { <Recommendation/> }
        <Border/>
        if not desk.shift.is_over() { <Trouble/> }
        <Balance/>
        <Logbook/>
      </div>
      <div class="charts"><Outlook/><Controls/><Deliveries/></div>
    </main>
    <Tooltips/>
  </div>
}
