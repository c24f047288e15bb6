import ./views/pipeline { Pipeline }
import ./views/recommendation { Recommendation }
import ./views/toolbar { Toolbar }

view Page() {
  <div class="console">
    <Toolbar/>
    <main>
      <div class="picture"><Pipeline/></div>
      <div class="side"><Recommendation/></div>
    </main>
  </div>
}
