// Ways to start the server, for the scenes in scenes/. They're here because only this file can see
// inside main.stet.
import server/scenarios

pub fn with_server(scene: fn()) {
  scenarios.run(main, settings: ["CHIEF_NAME=chief", "CHIEF_PASSWORD=chief password"], scene)
}

// Runs a scene in which nothing has started yet. `earlier` stands in for `main` until a start has
// BUILD=new.
pub fn with_upgrade<E: Shown>(earlier: concurrent fn() fails E, scene: fn()) {
  scenarios.run(
    () => {
      if Env.get("BUILD") != "old" { return main() }
      earlier() catch e { panic("{e}") }
      0
    },
    autostart: false,
    settings: ["BUILD=old"],
    scene,
  )
}

// Starts as earlier releases did, which added a chief beside any others.
pub fn main_that_adds_chiefs() {
  with saved_state.Store = database.open() {
    members.add_admin_from_env("CHIEF_NAME", "CHIEF_PASSWORD", database, role: chief_role)
    config = http.Config { staff_role: chief_role }
    http.serve(
      "127.0.0.1",
      scenarios.port,
      config,
      sign_in,
      http.coded_errors,
      add_routes,
      store: database.upkeep(),
    )
  }
}
