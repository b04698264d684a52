// Runs the real main on a simulated machine. The tests that do so are in commands/, by subject.
import server/scenarios
import ./commands/samples { row_of_three_record }

// The machine starts with one file, which is the record for a row of three dots.
pub fn with_tool(scene: fn()) {
  scenarios.run(main, autostart: false, files: [("three.json", row_of_three_record)], scene)
}
