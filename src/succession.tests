// Who is the clerk, after each kind of start.
import server/members
import server/saved_state
import server/scenarios {
  anonymous, run_command, send_sigterm, served_routes, start, start_command, TestClient,
}
import ./main
import ./scenes { Council, log_in, set_up_council, try_log_in, with_server }
import ./state { clerk_role, database }

with scenarios

fn start_as(name: Str) {
  start(["CLERK_NAME={name}", "CLERK_PASSWORD={name} password"])
}

// An empty setting isn't set.
fn start_with_no_name() { start(["CLERK_NAME=", "CLERK_PASSWORD="]) }

test "a start with a new clerk's name shuts out the old clerk for good" {
  with_server(() => {
    Council { clerk, hall, .. } = set_up_council()
    start_as("clerk2")
    if each(false, true) { start_with_no_name() }
    expect clerk.put("/items/{hall}/decided", "").status() == 401
    expect anonymous().get("/items/{hall}").json_at("decided_at") == "null"
    expect try_log_in("clerk").status() == 403
    expect log_in("clerk2").get("/items/{hall}/chains").status() == 200
  })
}

// Returns what the server logged.
fn start_fails(name: Str, password: Str) -> Text {
  send_sigterm()
  server = start_command("CLERK_NAME='{name}' CLERK_PASSWORD='{password}'")
  expect server.wait_for_exit(10s) is some(code) and code != 0
  server.stderr()
}

// Earlier builds added each clerk beside the others. With OLD_CLERK, this does that and exits.
fn either_build() -> u8 {
  if Env.get("OLD_CLERK") is none { return main.main() }
  add_old_clerk() catch _ { return 1 }
  0
}

fn add_old_clerk() {
  with saved_state.Store = database.open() {
    members.add_admin_from_env("OLD_CLERK", "OLD_PASSWORD", database, role: clerk_role)
  }
}

// Ann has joined, Bo is invited and Cy has left. The rest may become clerks.
type Name = ann | bo | cy | clerk | deputy | pat | sam
type Start = named(Name) | without_password(Name) | unnamed
type Starts = List<Start> where it.size <= 5

// A plain model, with a session for everyone who has been a clerk.
data Clerks { serving: List<Name>, sessions: List<(Name, TestClient)> }

fn Clerks.start_with(edit self, name: Name, has_password: Bool) {
  password = if has_password { "{name.name} password" } else { "" }
  is_new = name is not :ann | :bo | :cy and not @sessions.any(((other, _)) => other == name)
  if @serving.has(name) or (is_new and has_password) {
    start(["CLERK_NAME={name.name}", "CLERK_PASSWORD={password}"])
    @serving = [name]
    @sessions.push((name, log_in(name.name)))
  } else {
    expect start_fails(name.name, password).contains("CLERK_NAME")
    start_with_no_name()
  }
}

fn Clerks.check(self, hall: Str) {
  for (name, session) in @sessions {
    expect (try_log_in(name.name).status() == 200) == @serving.has(name)
    if @serving.has(name) {
      expect session.get("/items/{hall}/chains").status() == 200
      continue
    }

    // On every route, a former clerk is a stranger.
    for (method, pattern) in served_routes() {
      path = pattern.replace(":id", hall)
      expect session.call(method, path, "").status() == anonymous().call(method, path, "").status()
    }
  }
}

test "whatever the starts, only the last clerk who was named has a clerk's powers" (
  has_old_deputy: Bool,
  starts: Starts,
) {
  set_time_limit(120s)
  settings = ["CLERK_NAME=clerk", "CLERK_PASSWORD=clerk password"]
  scenarios.run(either_build, settings: settings, () => {
    clerk = log_in("clerk")
    (ann, _) = (scenes.seat(clerk, "ann"), scenes.invite(clerk, "bo"))
    _ = clerk.put("/councilors/{scenes.seat(clerk, "cy").id}/left", "")
    hall = scenes.add_item(clerk, "Hall")

    var clerks = Clerks { serving: [:clerk], sessions: [(:clerk, clerk)] }
    if has_old_deputy {
      send_sigterm()
      expect run_command("OLD_CLERK=deputy OLD_PASSWORD='deputy password'").exit_code == 0
      start_with_no_name()
      clerks.serving.push(:deputy)
      clerks.sessions.push((:deputy, log_in("deputy")))
    }

    for next in starts {
      match next {
        :named(name) => clerks.start_with(name, has_password: true)
        :without_password(name) => clerks.start_with(name, has_password: false)
        :unnamed => start_with_no_name()
      }

      clerks.check(hall)
      expect ann.message_count() == 0 and ann.client.get("/items/{hall}/chains").status() == 403
    }
  })
}
