import site
import ./views/controls { Controls }
import ./views/outlook { Outlook }
import ./views/pipeline { Pipeline }
import ./views/recommendation { Recommendation }
import ./views/toolbar { Toolbar }

// The search runs several times faster as Wasm.
const config = site.Config { wasm: ["site/src/planner/search"] }

view Page() {
  <div class="console">
    <Toolbar/>
    <main>
      <div class="picture"><Pipeline/></div>
      <div class="side"><Recommendation/></div>
      <div class="charts"><Outlook/><Controls/></div>
    </main>
  </div>
}
