// Lets a test draw a list as text, with a character for each item. A capital letter is selected, a
// digit is locked, and "!" is both. In a pinned move, a digit or "!" is pinned to the start, "$"
// and "%" are pinned to the end, and "*" and "+" are loosely locked.
import reorder { Exchanged, Hold, Outcome, Reordered }

pub fn is_selected(item: Char) -> Bool { item is 'A'..='Z' | '!' }

pub fn is_locked(item: Char) -> Bool { item is '0'..='9' | '!' }

pub fn hold_of(item: Char) -> Hold {
  match item {
    '0'..='9' | '!' => :pinned_to_start
    '$' | '%' => :pinned_to_end
    '*' | '+' => :loosely_locked
    else => :unlocked
  }
}

pub fn draw(items: [Char]) -> Text { items.map(item => "{item}").join("") }

// Returns the new list, or else the reason that there's none.
pub fn describe(outcome: Outcome<Reordered<Char>>) -> Text {
  describe_with(outcome, moved => draw(moved.items))
}

// The same for two lists, which are drawn with a slash between them.
pub fn describe_both(outcome: Outcome<Exchanged<Char>>) -> Text {
  describe_with(outcome, moved => "{draw(moved.source.items)}/{draw(moved.target.items)}")
}

fn describe_with<Lists>(outcome: Outcome<Lists>, draw_lists: fn(Lists) -> Text) -> Text {
  match outcome {
    :moved(lists) => draw_lists(lists)
    :unchanged(why) => "unchanged: {why.name}"
    :blocked(why) => "blocked: {why.name}"
  }
}
