// The rules, in a dialog behind a button.
import icons { Icon }
import widgets/dialog
import widgets/shortcuts
import ../keys
import ../rules/generator { Weather }

pub view Help() {
  var is_open = false

  <button class="ghost" on.click={@is_open = true}>
    <Icon name={icons.book_open}/>"How to play"
  </button>
  if @is_open {
    <dialog.Dialog class="help" aria-label="The rules" on.close={@is_open = false}>
      <h2 tabindex="-1" autofocus>"Up you go"</h2>
      <Rules/>
      <details><summary>"Keys"</summary><shortcuts.Sheet commands={keys.commands}/></details>
      <button class="primary" on.click={@is_open = false}>"Back to the roof"</button>
    </dialog.Dialog>
  }
}

view Rules() {
  <p>
    "Gran, Dad and Pip each watch a channel from a different transmitter. The nearer the aerial "
    "points to it, the better the picture. After every turn they shout better, worse or same. They "
    "never lie, but each is a fixed number of turns behind, so their first shouts are about what "
    "the wind did before you got there."
  </p>
  <ol>
    <li>
      <b>"Untangle the delays. "</b>
      "Hold still for a turn, and sooner or later everyone says “Same”. Use + and − in the log to "
      "slide each column of shouts up beside the moves that it's about."
    </li>
    <li>
      <b>"Locate the transmitters. "</b>
      "Each move cuts the compass in two. “Better” means the green half, “Worse” the red, and "
      "“Same” the line between. A ring lights up wherever fits the delay that you've guessed. "
      "Press it to place a pin."
    </li>
    <li>
      <b>"Bolt it. "</b>
      "A pin's arc shows where that channel could be watched. Where all three overlap, the dial "
      "turns gold. Turn there, and bolt the aerial before the shows start. There are stars for "
      "the right delays and pins too."
    </li>
  </ol>
  <p>
    <b>"Stuck? Ask the neighbor. "</b>
    "He listens over the fence, so he knows no more than you do, and he ignores your guesses. He "
    "says which delays and bearings fit the shouts, and where to turn next. If he calls a heading "
    "safe, it's sure to give three pictures. Asking costs no turn and no star, but your result "
    "counts the hints. Asking again before the next turn is free."
  </p>
  <p>
    <b>"Copy game link "</b>
    "copies a link with your turns so far, but no guesses or hints, so that you can carry on in "
    "another browser or show a friend."
  </p>
  <ul>
    for weather in Weather.all {
      <li>
        <b>"{weather.title}: "</b>
        "up to {weather.longest_delay} turns behind, "
        "{weather.leeway.with_noun("winning heading", "winning headings")}, {weather.airtime} turns"
      </li>
    }
  </ul>
}
