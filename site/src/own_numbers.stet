// The state of "Try my own numbers". It's saved apart from the game, so neither changes the other.
import storage

const example = """
  Helium: $840
  Rubber: 525
  Permit: 500
  String: 130
  Cake: 62.50
  """

live saved_text = storage.slot("numbers", Text(example))
pub live text = @saved_text.value

// A reload stays on the screen, but other tabs don't follow this one there.
live saved_is_open = storage.slot("numbers-open", false, area: :session, shows_notice: false)
pub live is_open = @saved_is_open.value

pub fn set_text(typed: Str) { @saved_text.set(typed) }

pub fn open() {
  @saved_is_open.set(true)
  Window.scroll("html", 0, 0)
}

pub fn close() { @saved_is_open.set(false) }
