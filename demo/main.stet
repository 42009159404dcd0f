// A layer panel that uses the package. It keeps its selection and its cursor as indexes, and brings
// them up to date after each move.
import reorder { Hold, Move }

data Layer { name: Text, hold: Hold = :unlocked }

fn Layer.is_locked(self) -> Bool { @hold != :unlocked }

type Panel { layers: List<Layer>, selection: Set<Int>, cursor: Int }

// Makes a move, and returns a line for the status bar.
fn Panel.apply(edit self, wanted: Move) -> Text {
  outcome =
    reorder.move(@layers, (at, _) => @selection.has(at), (_, layer) => layer.is_locked(), wanted)
  match take outcome {
    :moved(moved) => {
      @selection = Set.of(moved.selection)
      @cursor = moved.new_index[@cursor]
      @layers = moved.items
      @picture()
    }
    :unchanged(why) => "nothing to do: {why.name}"
    :blocked(why) => "blocked: {why.name}"
  }
}

// Moves the selected layers to the top of another document, and returns a line for the status bar.
fn Panel.send_to(edit self, edit other: Panel) -> Text {
  outcome = reorder.transfer_pinned(
    @layers,
    (at, _) => @selection.has(at),
    (_, layer) => layer.hold,
    other.layers,
    0,
  )
  match take outcome {
    :moved(moved) => {
      // A cursor whose layer has left goes back to the top.
      cursor = if moved.source.new_place[@cursor] is :source(at) { at } else { 0 }
      self = Panel { layers: moved.source.items, selection: Set(), cursor }
      other = Panel {
        layers: moved.target.items,
        selection: Set.of(moved.target.selection),
        // A panel that was empty had no layer under its cursor.
        cursor: if moved.target.new_place.get(other.cursor) is some(:target(at)) { at } else { 0 },
      }

      "{@picture()}  |  {other.picture()}"
    }
    :unchanged(why) => "nothing to do: {why.name}"
    :blocked(:no_room_for_pin(:source(at))) => "blocked: no room for {@layers[at].name}"
    :blocked(:no_room_for_pin(:target(at))) => "blocked: no room for {other.layers[at].name}"
    :blocked(why) => "blocked: {why.name}"
  }
}

fn Panel.picture(self) -> Text {
  var names = List<Text>()
  for at, layer in @layers {
    name = if at == @cursor { ">{layer.name}" } else { layer.name }
    names.push(
      if @selection.has(at) { "[{name}]" } else if layer.is_locked() { "({name})" } else { name }
    )
  }

  names.join(" ")
}

fn main() {
  var poster = Panel {
    layers: [
      Layer { name: "frame", hold: :loosely_locked },
      Layer { name: "title" },
      Layer { name: "bird" },
      Layer { name: "grid", hold: :loosely_locked },
      Layer { name: "tree" },
      Layer { name: "cloud" },
      Layer { name: "sky" },
    ],
    selection: Set.of([2, 5]),
    cursor: 4,
  }

  var flyer = Panel {
    layers: [
      Layer { name: "logo", hold: :pinned_to_start },
      Layer { name: "photo" },
      Layer { name: "paper", hold: :pinned_to_end },
    ],
    selection: Set(),
    cursor: 1,
  }

  Console.print("[selected] (locked) >cursor")
  Console.print("at first   {poster.picture()}")
  Console.print("nudge up   {poster.apply(:nudge_up)}")
  Console.print("gather     {poster.apply(:gather)}")
  Console.print("to start   {poster.apply(:to_start)}")
  Console.print("drop at 6  {poster.apply(:drop(6))}")
  Console.print("to index 2 {poster.apply(:to_index(2))}")
  Console.print("to index 3 {poster.apply(:to_index(3))}")
  Console.print("to end     {poster.apply(:to_end)}")
  Console.print("nudge down {poster.apply(:nudge_down)}")
  Console.print("transfer   {poster.send_to(edit flyer)}")
}
