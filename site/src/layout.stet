// Tells code which layout the page has. The style sheets and this go by the same layouts.css.
const sheet: Str = embed "../layouts.css"

const wide_query = media_query("wide")

pub fn is_wide() -> Bool { Window.matches_media(wide_query) }

fn media_query(layout: Str) -> Text {
  (_, some(rest)) = sheet.cut_text("@custom-variant {layout} (@media ") else {
    panic("layouts.css has no such layout")
  }

  rest.cut_text(");").0
}
