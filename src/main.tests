// The tests of the whole server are in scenes/, with a file for each subject. Only this module can
// name `main`, so they start it through this.
import server/scenarios

pub fn with_stopped_server(settings: [Str], files: [(Str, [u8])], scene: fn()) {
  scenarios.run(main, autostart: false, settings: settings, files: files, scene)
}
