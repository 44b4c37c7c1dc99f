// The tests that run the real main on a simulated machine are in end_to_end/, in a file for each
// topic. They set up their input with end_to_end/files.tests, and compare a report with
// end_to_end/printed.tests.
import server/scenarios

// Runs the scene on a machine that has the program, and these files.
pub fn with_main(files: [(Str, [u8])], scene: fn()) {
  scenarios.run(main, autostart: false, files: files, scene)
}
