import ./views/controls { Controls }
import ./views/dial { Dial }
import ./views/log { Notebook }

view Page() {
  <div class="page dark">
    <h1>"Better, Worse, Hold It"</h1>
    <main>
      <div class="downstairs"></div>
      <div class="rooftop">
        <Dial/>
        <Controls/>
      </div>
      <Notebook/>
    </main>
  </div>
}
