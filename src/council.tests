import server/scenarios { anonymous, day, wait }
import ./scenes { invite, join, log_in, seat, try_log_in, with_server }

with scenarios

test "an invited councilor chooses a password, and the code works once" {
  with_server(() => {
    code = invite(log_in("clerk"), "ann").text_at("code")
    expect anonymous().get("/council").text_at("councilors.0.standing") == "invited"
    expect try_log_in("ann").status() == 401
    expect join("ann", "a guess").status() == 403
    expect join("ann", code).status() == 204
    expect join("thief", code).status() == 403
    expect try_log_in("ann").status() == 200
    expect anonymous().get("/council").text_at("councilors.0.standing") == "joined"
  })
}

test "a code lasts for a week" {
  with_server(() => {
    code = invite(log_in("clerk"), "ann").text_at("code")
    wait(day * 8)
    expect join("ann", code).status() == 403
  })
}

test "a name has one seat, and the clerk has none" {
  with_server(() => {
    clerk = log_in("clerk")
    _ = seat(clerk, "ann")
    code = invite(clerk, "bo").text_at("code")
    for name in ["ann", "ANN", "bo", "clerk"] { expect invite(clerk, name).status() == 409 }
    expect anonymous().get("/council").int_at("councilors.size") == 2
    expect join("bo", code).status() == 204
  })
}

test "a councilor can't do the clerk's work" {
  with_server(() => {
    ann = seat(log_in("clerk"), "ann").client
    expect invite(ann, "bo").status() == 403
    expect ann.post("/items", `{"title":"Pond"}`).status() == 403
  })
}

test "changing a password ends the old sessions" {
  with_server(() => {
    ann = seat(log_in("clerk"), "ann").client
    change = `{"old_password":"ann password","new_password":"another secret"}`
    expect ann.put("/password", change).status() == 200
    expect ann.post("/logout", "").status() == 401
    expect try_log_in("ann").status() == 401
  })
}
