// What a list of people holds, and when it's ready to send.
import calls
import unicode
import widgets/combobox { Option }

// `typed` is whatever text in the field hasn't been picked.
pub data Picks { chosen: List<Option> = [], typed: Text = "" }

// Whoever was typed but not picked would look included, and never be told.
pub fn Picks.ids(self) -> List<Text> {
  claim succeeds == unicode.trim(@typed).is_empty()
  claim if succeeds { result == @chosen.map(it => it.value) }

  text = unicode.trim(@typed)
  if not text.is_empty() {
    fail calls.invalid("“{text}” hasn't been picked. Pick a name from the list, or clear the text.")
  }

  @chosen.map(it => it.value)
}
