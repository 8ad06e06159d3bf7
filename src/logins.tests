// Logging in and out, and changing a password.
import json
import server/scenarios { anonymous }
import ./main
import ./scenes { log_in, seat, try_log_in, with_server }

with scenarios

test "logging out ends that session, and no other" {
  with_server(() => {
    first = scenes.set_up_council().members[0].client
    second = log_in("ann")
    expect first.post("/logout", "").status() == 204
    expect first.get("/messages").status() == 401 and second.get("/messages").status() == 200
  })
}

test "changing a password ends the old sessions" {
  with_server(() => {
    ann = seat(log_in("clerk"), "ann").client
    change = `{"old_password":"ann password","new_password":"another secret"}`
    expect ann.put("/password", change).status() == 200
    expect ann.post("/logout", "").status() == 401
    expect try_log_in("ann").status() == 401
  })
}

// The settings that README.md gives for a server behind a proxy.
fn with_proxied_server(scene: fn()) {
  settings = scenes.clerk_settings + ["HOSTS=council.example", "STET_BEHIND_PROXY=https"]
  scenarios.run(main.main, settings: settings, scene)
}

fn log_in_from(address: Str, name: Str, password: Str) -> scenarios.Reply {
  anonymous()
    .with_header("x-forwarded-for", address)
    .post("/login", json.object().put("name", name).put("password", password).finish())
}

test "behind a proxy, a stranger's guesses don't use up a councilor's tries" {
  with_proxied_server(() => {
    _ = seat(log_in("clerk"), "ann")
    for _ in 0..30 { _ = log_in_from("203.0.113.9", "ann", "a wrong guess") }

    // The stranger has used up their tries, and Ann doesn't have to wait for hers.
    start_time = scenarios.now()
    expect log_in_from("198.51.100.7", "ann", "ann password").status() == 200
    expect scenarios.now() - start_time < 500
  })
}
