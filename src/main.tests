// Scenes run the real main on a simulated network, disk and clock.
import server/scenarios
import ./account { joined }  // so that stet eval has it
import ./crews
import ./history
import ./switching
import ./wires

// Starts the server and runs a scene. `stet eval` only finds this if it takes nothing but the
// scene.
pub fn play(scene: fn()) { play_with_files([], scene) }

// Put any settings that the server needs here, as in "LIMIT=5".
pub fn play_with_files(files: [(Str, [u8])], scene: fn()) {
  settings: [Str] = [
    "ADMIN_EMAIL=admin@example.com",
    "ADMIN_PASSWORD=a-password",
    "SMTP={scenarios.mail_relay_address("smtp")}",
    "MAIL_FROM=app@example.com",
    "SITE_URL=https://app.example",
  ]

  scenarios.run(main, settings: settings, files: files, other_programs: other_release, scene)
}

// A server refuses a page as out of date if it lacks the export, just as if that had changed.
pub fn start_release_without(files: Str) -> scenarios.HostProcess {
  scenarios.start_command("", program: files)
}

fn other_release(files: Str) -> u8 {
  serve_without(files) catch e { panic("the other release failed: {e}") }
  0
}

fn serve_without(files: Str) {
  with saved_state.Store = database.open(state.store_options) {
    http.serve(
      "127.0.0.1",
      scenarios.port,
      routes.config(),
      routes.identify,
      backend.error_response,
      store: database.upkeep(),
      router => {
        if not files.contains("account") { account.add_routes(edit router) }
        if not files.contains("crews") { crews.add_routes(edit router) }
        if not files.contains("history") { history.add_routes(edit router) }
        if not files.contains("switching") { switching.add_routes(edit router) }
        if not files.contains("wires") { wires.add_routes(edit router) }
      },
    )
  }
}
