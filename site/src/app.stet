import ./views/pipeline { Pipeline }
import ./views/toolbar { Toolbar }

view Page() {
  <div class="console">
    <Toolbar/>
    <main>
      <div class="picture"><Pipeline/></div>
    </main>
  </div>
}
