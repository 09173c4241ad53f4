import widgets/dialog
import widgets/toasts
import ./keys
import ./play
import ./views/coach { Coach }
import ./views/controls { Controls }
import ./views/dial { Dial }
import ./views/house { House }
import ./views/log { Notebook }
import ./views/masthead { Masthead }
import ./views/next { NextSteps }
import ./views/screens { ReplayControls, Screens }
import ./views/verdict { Verdict }

view Page() {
  <div class="page dark" on.keydown={keys.press(event)}>
    <Masthead/>
    <main class.bolted={play.current.is_bolted}>
      if play.current.is_bolted {
        <div class="downstairs"><Screens/></div>
        <div class="rooftop"><Verdict/><Dial/><ReplayControls/><NextSteps/></div>
      } else {
        <div class="downstairs"><House/></div>
        <div class="rooftop"><Coach/><Dial/><Controls/></div>
      }
      <Notebook/>
    </main>
    <dialog.ConfirmDialog/>
    <toasts.ToastList/>
  </div>
}
