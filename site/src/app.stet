import widgets/dialog
import widgets/toasts
import ./keys
import ./play
import ./rules/generator
import ./rules/progress
import ./rules/sight
import ./saves
import ./views/coach { Coach, DisplacedAdvice }
import ./views/controls { Controls }
import ./views/dial { Dial }
import ./views/house { House }
import ./views/log { Notebook }
import ./views/masthead { Masthead }
import ./views/next { NextSteps }
import ./views/screens { ReplayControls, Screens }
import ./views/unsaved { UnsavedWarning }
import ./views/verdict { Verdict }

// No view or handler can get at a roof's answers, except through a Sight. Nor can one peek at them
// with a bolted game of its own making, since only the saved one is looked at.
claim never uses generator.generate except [sight.look]
claim never uses sight.look except [saves.look, saves.awards_on, saves.hint_on]
claim never uses progress.Progress.record except [play.record]

// Bolting is final, so it takes the player's yes, and goes through the action that asks for that.
claim before saves.record(_, entry) { entry is not :bolt or dialog.confirm returned true }
claim never uses play.bolt_at except [controls.ask_to_bolt]

// Only these two write to the browser's storage, and each has claims about the keys that it writes.
claim never uses Storage.set except [saves.write_game, saves.note_damage]

// They in turn run only when the games that are waiting are saved.
claim never uses saves.write_game except [saves.save_waiting]
claim never uses saves.note_damage except [saves.save_waiting]

view Page() {
  <div class="page dark" on.keydown={keys.press(event)}>
    <Masthead/>
    <main class.bolted={play.current.is_bolted()}>
      if play.current.finished is some(game) {
        <div class="downstairs"><Screens game={game}/></div>
        <div class="rooftop"><Verdict game={game}/><Dial/><ReplayControls/><NextSteps/></div>
      } else {
        <div class="downstairs"><House/></div>
        <div class="rooftop"><Coach/><Dial/><Controls/><DisplacedAdvice/></div>
      }
      <Notebook/>
    </main>
    <UnsavedWarning/>
    <dialog.ConfirmDialog/>
    <toasts.ToastList/>
  </div>
}
