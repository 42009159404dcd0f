import system { FakeStdout }

test "the selection and the cursor follow their layers" {
  var stdout = FakeStdout.new()
  with Console = edit stdout { main() }
  expect stdout.out.utf8_lossy().lines() == [
    "[selected] (locked) >cursor",
    "at first   (frame) title [bird] (grid) >tree [cloud] sky",
    "nudge up   (frame) [bird] title (grid) [cloud] >tree sky",
    "gather     (frame) [bird] [cloud] (grid) title >tree sky",
    "to start   blocked: locks_in_the_way",
    "drop at 6  (frame) title >tree (grid) [bird] [cloud] sky",
    "to end     (frame) title >tree (grid) sky [bird] [cloud]",
    "nudge down nothing to do: already_there",
    "transfer   (frame) title >tree (grid) sky  |  [>bird] [cloud] paper",
  ]
}
