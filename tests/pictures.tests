// Lets a test draw a list as text, with a character for each item. A capital letter is selected, a
// digit is locked, and "!" is both.
import reorder { Outcome, Reordered }

pub fn is_selected(item: Char) -> Bool { item is 'A'..='Z' | '!' }

pub fn is_locked(item: Char) -> Bool { item is '0'..='9' | '!' }

pub fn draw(items: [Char]) -> Text { items.map(item => "{item}").join("") }

// Returns the new list, or else the reason that there's none.
pub fn describe(outcome: Outcome<Reordered<Char>>) -> Text {
  match outcome {
    :moved(moved) => draw(moved.items)
    :unchanged(why) => "unchanged: {why.name}"
    :blocked(why) => "blocked: {why.name}"
  }
}
