import ./views/controls { Controls }
import ./views/dial { Dial }
import ./views/house { House }
import ./views/log { Notebook }

view Page() {
  <div class="page dark">
    <h1>"Better, Worse, Hold It"</h1>
    <main>
      <div class="downstairs"><House/></div>
      <div class="rooftop">
        <Dial/>
        <Controls/>
      </div>
      <Notebook/>
    </main>
  </div>
}
