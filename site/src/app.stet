import widgets/dialog
import widgets/toasts
import ./play
import ./views/coach { Coach }
import ./views/controls { Controls }
import ./views/dial { Dial }
import ./views/house { House }
import ./views/log { Notebook }
import ./views/masthead { Masthead }
import ./views/screens { ReplayControls, Screens }
import ./views/verdict { Verdict }

view Page() {
  <div class="page dark">
    <Masthead/>
    <main class.bolted={play.current.is_bolted}>
      if play.current.is_bolted {
        <div class="downstairs"><Screens/></div>
        <div class="rooftop"><Verdict/><Dial/><ReplayControls/></div>
      } else {
        <div class="downstairs"><House/></div>
        <div class="rooftop"><Coach/><Dial/><Controls/></div>
      }
      <Notebook/>
    </main>
    <dialog.ConfirmDialog/>
    <toasts.ToastList/>
  </div>
}
