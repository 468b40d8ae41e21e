// The tests of the whole server are in scenes/, with a file for each subject. Only this module can
// name `main`, so they run it through this.
import server/scenarios

pub fn run_scene(
  settings: [Str] = [],
  files: [(Str, [u8])] = [],
  autostart: Bool = true,
  scene: fn(),
) {
  scenarios.run(main, autostart: autostart, settings: settings, files: files, scene)
}
