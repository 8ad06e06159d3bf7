// Who is the clerk, after each kind of start.
import server/scenarios { anonymous, start }
import ./scenes { Council, log_in, set_up_council, try_log_in, with_server }

with scenarios

fn start_as(name: Str) {
  start(["CLERK_NAME={name}", "CLERK_PASSWORD={name} password"])
}

// An empty setting isn't set.
fn start_with_no_name() { start(["CLERK_NAME=", "CLERK_PASSWORD="]) }

test "a start with a new clerk's name shuts out the old clerk for good" {
  with_server(() => {
    Council { clerk, hall, .. } = set_up_council()
    start_as("clerk2")
    if each(false, true) { start_with_no_name() }
    expect clerk.put("/items/{hall}/decided", "").status() == 401
    expect anonymous().get("/items/{hall}").json_at("decided_at") == "null"
    expect try_log_in("clerk").status() == 403
    expect log_in("clerk2").get("/items/{hall}/chains").status() == 200
  })
}
