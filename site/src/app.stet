import widgets/dialog
import ./play
import ./views/controls { Controls }
import ./views/dial { Dial }
import ./views/house { House }
import ./views/log { Notebook }
import ./views/verdict { Verdict }

view Page() {
  <div class="page dark">
    <h1>"Better, Worse, Hold It"</h1>
    <main>
      <div class="downstairs"><House/></div>
      <div class="rooftop">
        if play.current.is_bolted { <Verdict/> }
        <Dial/>
        if not play.current.is_bolted { <Controls/> }
      </div>
      <Notebook/>
    </main>
    <dialog.ConfirmDialog/>
  </div>
}
