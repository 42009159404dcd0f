// Lets a test draw a list as text, with a character for each item. A capital letter is selected, a
// digit is locked, and "!" is both. In a pinned move, a digit or "!" is pinned to the start, "$"
// and "%" are pinned to the end, and "*" and "+" are loosely locked.
import reorder { Exchanged, Hold, Move, Outcome, Reordered }
import ./calls
import ./items { Item, Within }

// Each item's id is its character.
pub fn items_in(picture: Str) -> List<Item> {
  picture.bytes.map(mark => Item {
    id: mark,
    is_selected: mark is 'A'..='Z' | '!',
    hold: hold_of(mark),
  })
}

table hold_of(mark: u8) -> Hold {
  '0'..='9' or '!' => :pinned_to_start
  '$' or '%'       => :pinned_to_end
  '*' or '+'       => :loosely_locked
  else             => :unlocked
}

fn draw(items: [Item]) -> Text { items.map(item => "{Char(u8(item.id))}").join("") }

// Makes a move within a picture, and describes the outcome.
pub fn moved(picture: Str, wanted: Move) -> Text { describe(calls.move(items_in(picture), wanted)) }

// The outcome of a move that's made within a list.
pub fn made(picture: Str, selection: [Int], new_index: [Int]) -> Within {
  :moved(Reordered { items: items_in(picture), selection, new_index })
}

// Returns the new list, or else the reason that there's none.
pub fn describe(outcome: Within) -> Text { describe_with(outcome, list => draw(list.items)) }

// The same for two lists, with or without pins. They're drawn with a slash between them.
pub fn describe_both<Why: Shown>(outcome: Outcome<Exchanged<Item>, Why>) -> Text {
  describe_with(outcome, lists => "{draw(lists.source.items)}/{draw(lists.target.items)}")
}

fn describe_with<Lists, Why: Shown>(
  outcome: Outcome<Lists, Why>,
  draw_lists: fn(Lists) -> Text,
) -> Text {
  match outcome {
    :moved(lists) => draw_lists(lists)
    :unchanged(why) => "unchanged: {why}"
    :blocked(why) => "blocked: {why}"
  }
}
