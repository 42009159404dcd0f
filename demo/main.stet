// A layer panel that uses the package. It keeps its selection and its cursor as indexes, and brings
// them up to date after each move.
import reorder { Move }

data Layer { name: Text, is_locked: Bool = false }

type Panel { layers: List<Layer>, selection: Set<Int>, cursor: Int }

// Makes a move, and returns a line for the status bar.
fn Panel.apply(edit self, wanted: Move) -> Text {
  outcome =
    reorder.move(@layers, (at, _) => @selection.has(at), (_, layer) => layer.is_locked, wanted)
  match take outcome {
    :moved(moved) => {
      @selection = Set.of(moved.selection)
      @cursor = moved.new_index[@cursor]
      @layers = moved.items
      @picture()
    }
    :unchanged(why) => "nothing to do: {why.name}"
    :blocked(why) => "blocked: {why.name}"
  }
}

// Moves the selected layers to the top of another document, and returns a line for the status bar.
fn Panel.send_to(edit self, edit other: Panel) -> Text {
  outcome = reorder.transfer(
    @layers,
    (at, _) => @selection.has(at),
    (_, layer) => layer.is_locked,
    other.layers,
    0,
  )
  match take outcome {
    :moved(moved) => {
      // A cursor whose layer has left goes back to the top.
      cursor = if moved.source.new_place[@cursor] is :source(at) { at } else { 0 }
      self = Panel { layers: moved.source.items, selection: Set(), cursor }
      other = Panel {
        layers: moved.target.items,
        selection: Set.of(moved.target.selection),
        cursor: 0,
      }

      "{@picture()}  |  {other.picture()}"
    }
    :unchanged(why) => "nothing to do: {why.name}"
    :blocked(why) => "blocked: {why.name}"
  }
}

fn Panel.picture(self) -> Text {
  var names = List<Text>()
  for at, layer in @layers {
    name = if at == @cursor { ">{layer.name}" } else { layer.name }
    names.push(
      if @selection.has(at) { "[{name}]" } else if layer.is_locked { "({name})" } else { name }
    )
  }

  names.join(" ")
}

fn main() {
  var poster = Panel {
    layers: [
      Layer { name: "frame", is_locked: true },
      Layer { name: "title" },
      Layer { name: "bird" },
      Layer { name: "grid", is_locked: true },
      Layer { name: "tree" },
      Layer { name: "cloud" },
      Layer { name: "sky" },
    ],
    selection: Set.of([2, 5]),
    cursor: 4,
  }

  var flyer = Panel { layers: [Layer { name: "paper" }], selection: Set(), cursor: 0 }

  Console.print("[selected] (locked) >cursor")
  Console.print("at first   {poster.picture()}")
  Console.print("nudge up   {poster.apply(:nudge_up)}")
  Console.print("gather     {poster.apply(:gather)}")
  Console.print("to start   {poster.apply(:to_start)}")
  Console.print("drop at 6  {poster.apply(:drop(6))}")
  Console.print("to end     {poster.apply(:to_end)}")
  Console.print("nudge down {poster.apply(:nudge_down)}")
  Console.print("transfer   {poster.send_to(edit flyer)}")
}
