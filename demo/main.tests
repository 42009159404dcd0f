import system { FakeStdout }

test "the selection and the cursor follow their layers" {
  var stdout = FakeStdout.new()
  with Console = edit stdout { main() }
  expect stdout.out.utf8_lossy().lines() == [
    "[selected] (locked) >cursor",
    "at first   (frame) title [bird] (grid) >tree [cloud] sky",
    "nudge up   (frame) [bird] title (grid) [cloud] >tree sky",
    "gather     (frame) [bird] [cloud] (grid) title >tree sky",
    "to start   blocked: locks_in_the_way",
    "drop at 6  (frame) title >tree (grid) [bird] [cloud] sky",
    "to index 2 (frame) title [bird] (grid) [cloud] >tree sky",
    "to index 3 blocked: locks_in_the_way",
    "to end     (frame) title >tree (grid) sky [bird] [cloud]",
    "nudge down nothing to do: already_there",
    "transfer   (frame) title >tree (grid) sky  |  (logo) [bird] [cloud] >photo (paper)",
  ]
}

fn panel_of(layers: [Layer]) -> Panel { Panel { layers, selection: Set(), cursor: 0 } }

test "layers can be sent to an empty panel" {
  var from = Panel { ..panel_of([Layer { name: "bird" }]), selection: Set.of([0]) }
  var to = panel_of([])
  expect from.send_to(edit to) == "  |  [>bird]"
}

test "the layer whose pin can't be kept is named" {
  bird = Layer { name: "bird" }
  var to = panel_of([
    Layer { name: "paper", hold: :pinned_to_end },
    Layer { name: "logo", hold: :pinned_to_start },
  ])
  var from = Panel { ..panel_of([bird]), selection: Set.of([0]) }
  expect from.send_to(edit to) == "blocked: no room for logo"

  from.layers.push(Layer { name: "grid", hold: :pinned_to_start })
  expect from.send_to(edit to) == "blocked: no room for grid"
}
