// A link from which the game can be carried on, in any browser.
import browser
import widgets/toasts
import ../address
import ../play
import ../rules/link

pub view CopyGameLink() {
  if not play.current.log.is_empty() {
    <button class="share" on.click={copy_game_link()}>"Copy game link"</button>
  }
}

action copy_game_link() {
  skip if running

  game = "{address.full_link(play.roof)}&turns={link.write_turns(play.current.turns())}"
  await copy_text(game, "Copied, with a link to this game.")
}

pub fn copy_text(text: Str, success: Str) {
  if await Clipboard.write(text) {
    toasts.show(success, kind: :success)
  } else {
    toasts.show("This browser wouldn't copy it.", kind: :error)
  }
}
