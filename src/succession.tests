// Who is the clerk, after each kind of start.
import json
import server/scenarios {
  anonymous, as_user, count_writes_containing, run_command, send_sigterm, served_routes, start,
  start_command, TestClient, stored_rows, wait,
}
import ./main
import ./scenes {
  Council, decide, is_refused, log_in, mark_left, set_up_council, start_as, start_fails, try_log_in,
  with_server,
}

with scenarios

// An empty setting isn't set.
fn start_with_no_name() { start(["CLERK_NAME=", "CLERK_PASSWORD="]) }

test "a start with a new clerk's name shuts out the old clerk for good" {
  with_server(() => {
    Council { clerk, hall, .. } = set_up_council()
    start_as("clerk2")
    if each(false, true) { start_with_no_name() }
    expect decide(clerk, hall).status() == 401
    expect anonymous().get("/items/{hall}").json_at("decided_at") == "null"
    expect try_log_in("clerk").status() == 403
    expect log_in("clerk2").get("/items/{hall}/chains").status() == 200
  })
}

test "a former clerk can't take a seat with a code that they kept" {
  with_server(() => {
    fay = scenes.invite(set_up_council().clerk, "fay")
    start_as("clerk2")
    if each(false, true) { _ = scenes.invite_again(log_in("clerk2"), fay.text_at("id")) }
    expect is_refused(scenes.join("fay", fay.text_at("code")), 403, "bad_code")
    expect try_log_in("fay").status() == 401
  })
}

test "unused invitations lapse at the start that replaces the clerk, and can then be made again" {
  with_server(() => {
    Council { clerk, members: [ann, bo, _, _, _], hall, .. } = set_up_council()
    fays_code = scenes.invite(clerk, "fay").text_at("code")
    bos_code = scenes.invite_again(clerk, bo.id)
    second_code = ann.second_code(bo.id)
    send_sigterm()
    _ = start_fails("ann", "clerk password")
    start_as("clerk")
    expect scenes.lapsed_names().is_empty()

    start_as("clerk2")
    expect scenes.lapsed_names() == ["bo", "fay"] and scenes.limit_on(hall) == 3
    expect is_refused(scenes.join("fay", fays_code), 403, "bad_code")
    expect is_refused(scenes.join("bo", bos_code, second_code), 403, "bad_code")

    _ = scenes.rejoin(log_in("clerk2"), bo, "bo", seconder: ann)
    expect scenes.lapsed_names() == ["fay"] and ann.write([bo], [hall]).status() == 201
  })
}

test "a start that names a councilor or a former clerk, or can't add a clerk, shuts nobody out" {
  with_server(() => {
    Council { members: [ann, _, _, _, _], hall, .. } = set_up_council()
    start_as("clerk2")
    clerk = log_in("clerk2")
    send_sigterm()
    expect start_fails("ann", "ann password").contains("a councilor's name")
    expect start_fails("clerk", "clerk password").contains("shut out for good")
    expect start_fails("clerk3", "short").contains("CLERK_PASSWORD: it has to be 8")
    expect start_fails(" ", "a long password").contains("bad_name")

    start_as("clerk2")
    expect clerk.get("/items/{hall}/chains").status() == 200
    expect ann.message_count() == 0 and log_in("ann").get("/items/{hall}/chains").status() == 403
  })
}

test "a start with a new password under the clerk's name fails, and says to use a new name" {
  with_server(() => {
    _ = scenes.invite(log_in("clerk"), "fay")
    start([])  // Stopping saves when each session was last used.
    stored = stored_rows().map(row => row.value)
    send_sigterm()

    // No account could have been made with most of these.
    for password in [
      "another password",
      "Clerk password",
      "clerk password ",
      "short",
      "password",
      " ",
      "clerk\tpassword",
      "a".repeat(5_000),
    ] {
      expect start_fails("clerk", password).contains("a new clerk needs a new name")
    }

    expect start_fails("CLERK", "another password").contains("a new clerk needs a new name")
    start_as("clerk")
    expect stored_rows().map(row => row.value) == stored
    expect count_writes_containing("clerk password") == 0
  })
}

test "a clerk's original password still starts the server once they've changed it, and so does none" {
  with_server(() => {
    start_as("clerk2")
    clerk = log_in("clerk2")
    send_sigterm()
    expect start_fails("clerk2", "another password").contains("a new clerk needs a new name")
    start(["CLERK_NAME=clerk2", "CLERK_PASSWORD="])
    change = `{"old_password":"clerk2 password","new_password":"a changed password"}`
    expect clerk.put("/password", change).status() == 200

    start_as("clerk2")
    expect try_log_in("clerk2", "a changed password").status() == 200
    expect try_log_in("clerk2").status() == 401
  })
}

test "an old build's clerk takes the password that the upgrade is started with as the original" {
  scenes.with_old_data(scenes.before_lapsing, scenes.clerk_settings, () => {
    send_sigterm()
    expect start_fails("clerk", "another password").contains("needs a new name")
  })
}

test "an old build's clerk takes the first password that a start gives with their name as the original" {
  first = each("clerk password", "short")
  scenes.with_old_data(scenes.before_lapsing, ["CLERK_NAME=clerk"], () => {
    start(["CLERK_NAME=", "CLERK_PASSWORD=given with no name"])
    start(["CLERK_NAME=clerk", "CLERK_PASSWORD={first}"])
    send_sigterm()
    expect start_fails("clerk", "another password").contains("needs a new name")
    start([])
    expect try_log_in("clerk").status() == 200
  })
}

test "a clerk's name is matched as it is at a login, and may be an e-mail address" {
  with_server(() => {
    start_as("pat@council.example")
    clerk = log_in("pat@council.example")
    start(["CLERK_NAME=Pat@Council.example"])  // The password stays as it was.
    expect scenes.invite(clerk, "ann").status() == 201 and try_log_in("clerk").status() == 403
  })
}

test "the new clerk can't let the old one back in" {
  with_server(() => {
    id = try_log_in("clerk").text_at("id")
    start_as("clerk2")
    clerk = log_in("clerk2")
    expect scenes.invite(clerk, "clerk").status() == 409
    expect clerk.post("/councilors/{id}/invitation", "").status() == 404
    expect try_log_in("clerk").status() == 403
  })
}

test "a start that names the same clerk needs no room on the disk" {
  with_server(() => {
    clerk = log_in("clerk")
    hall = scenes.add_item(clerk, "Hall")
    send_sigterm()
    scenarios.set_disk_fault(:full, optional: true)
    start([])
    expect clerk.get("/items/{hall}/chains").status() == 200
  })
}

test "whatever fails as a new clerk takes over, there's just one clerk, and only their codes work" {
  set_time_limit(120s)
  with_server(() => {
    code = scenes.invite(log_in("clerk"), "fay").text_at("code")
    send_sigterm()
    simulate(() => {
      server = start_command("CLERK_NAME=clerk2 CLERK_PASSWORD='clerk2 password'")
      wait(1s)
      server.signal(:kill)
    })

    start_with_no_name()
    expect ["clerk", "clerk2"].count(name => try_log_in(name).status() == 200) == 1
    expect scenes.join("fay", code).status()
      == if try_log_in("clerk").status() == 200 { 204 } else { 403 }
  })
}

// Earlier builds added each clerk beside the others. With OLD_CLERK, this does that and exits.
fn either_build() -> u8 {
  if Env.get("OLD_CLERK") is none { return main.main() }
  add_old_clerk() catch _ { return 1 }
  0
}

fn add_old_clerk() {
  with saved_state.Store = database.open() {
    members.add_admin_from_env("OLD_CLERK", "OLD_PASSWORD", database, role: clerk_role)
  }
}

// Ann has joined, Bo is invited and Cy has left. The rest may become clerks.
type Name = ann | bo | cy | clerk | deputy | pat | sam

// The CLERK_PASSWORD of a start. `changed` is the one that a clerk chooses by PUT /password.
type Given = usual | other | changed | too_short | nothing

fn Given.text_for(self, name: Name) -> Text {
  match self {
    :usual => "{name.name} password"
    :other | :changed => "{name.name} {@name} password"
    :too_short => "short"
    :nothing => ""
  }
}

type Step = named(Name, Given) | same_clerk(Given) | unnamed | change_password
type Steps = List<Step> where it.size <= 5

// `original` is none for an old build's clerk, until a start gives one.
data Account { password: Text, original: Text? = none, session: TestClient }

fn Account.new(name: Name, password: Text) -> Account {
  Account { session: as_user(name.name).with_login(try_log_in(name.name, password)), password }
}

// An unused invitation, with all that's needed to join on it.
data Invitation { name: Text, code: Text, second_code: Text?, has_lapsed: Bool = false }

// A plain model, with an account for everyone who has been a clerk.
data Clerks {
  serving: List<Name>,
  accounts: Map<Name, Account> = Map(),
  invitations: List<Invitation>,
}

// Each serving clerk invites someone new, and someone who has been on the council before.
fn Clerks.invite_more(edit self, seconder: scenes.Member) {
  for clerk_name in @serving {
    clerk = @accounts.get(clerk_name)?.session else panic("every clerk has an account")
    (newcomer, returner) = ("new{@invitations.size}", "back{@invitations.size}")
    code = scenes.invite(clerk, newcomer).text_at("code")
    @invitations.push(Invitation { name: newcomer, code, second_code: none })

    id = scenes.seat(clerk, returner).id
    @invitations.push(Invitation {
      name: returner,
      code: scenes.invite_again(clerk, id),
      second_code: seconder.second_code(id),
    })
  }
}

fn Clerks.try_invitations(self) {
  expect scenes.lapsed_names()
    == @invitations.filter(invitation => invitation.has_lapsed).map(invitation => invitation.name)
  for Invitation { name, code, second_code, has_lapsed } in @invitations {
    reply = scenes.join(name, code, second_code)
    expect if has_lapsed { is_refused(reply, 403, "bad_code") } else { reply.status() == 204 }
  }
}

fn Clerks.start_with(edit self, name: Name, given: Given) {
  password = given.text_for(name)
  is_new = name is not :ann | :bo | :cy and not @accounts.has(name)
  is_other = given != :nothing and (@accounts.get(name)?.original else password) != password
  if not ((@serving.has(name) and not is_other)
      or (is_new and given is not :too_short | :nothing)) {
    send_sigterm()
    said = start_fails(name.name, password)
    expect said.contains("CLERK_NAME")
    expect said.contains("a new clerk needs a new name") == @serving.has(name)
    return start_with_no_name()
  }

  start(["CLERK_NAME={name.name}", "CLERK_PASSWORD={password}"])
  if @serving != [name] {
    for edit invitation in @invitations { invitation.has_lapsed = true }
  }

  @serving = [name]
  if is_new { @accounts[name] = Account(name, password) }
  if given != :nothing and edit @accounts.get(name) is some(account) { account.original = password }
}

fn Clerks.change_password(edit self, name: Name) {
  edit account = @accounts.get(name) else panic("every clerk has an account")
  new_password = Given.changed.text_for(name)
  body = json.object().put("old_password", account.password).put("new_password", new_password)
  expect account.session.put("/password", body.finish()).status() == 200
  account = Account { ..Account(name, new_password), original: account.original }
}

fn Clerks.check(self, hall: Str) {
  for name, Account { password, session, .. } in @accounts {
    expect (try_log_in(name.name, password).status() == 200) == @serving.has(name)
    if @serving.has(name) {
      expect session.get("/items/{hall}/chains").status() == 200
      continue
    }

    // On every route, a former clerk is a stranger.
    for (method, pattern) in served_routes() {
      path = pattern.replace(":id", hall)
      expect session.call(method, path, "").status() == anonymous().call(method, path, "").status()
    }
  }
}

test "whatever the starts, only the last clerk who was named has a clerk's powers or codes" (
  has_old_deputy: Bool,
  steps: Steps,
) {
  set_time_limit(120s)
  scenarios.run(either_build, settings: scenes.clerk_settings, () => {
    clerk = log_in("clerk")
    ann = scenes.seat(clerk, "ann")
    bo = Invitation {
      name: "bo",
      code: scenes.invite(clerk, "bo").text_at("code"),
      second_code: none,
    }

    _ = mark_left(clerk, scenes.seat(clerk, "cy").id)
    hall = scenes.add_item(clerk, "Hall")

    var clerks = Clerks { serving: [:clerk], invitations: [bo] }
    clerks.accounts[:clerk] = Account {
      password: "clerk password",
      original: "clerk password",
      session: clerk,
    }

    if has_old_deputy {
      send_sigterm()
      expect run_command("OLD_CLERK=deputy OLD_PASSWORD='deputy password'").exit_code == 0
      start_with_no_name()
      clerks.serving.push(:deputy)
      clerks.accounts[:deputy] = Account(:deputy, "deputy password")
    }

    for step in steps {
      clerks.invite_more(ann)
      latest = clerks.serving.last() else panic("there's always a clerk")
      match step {
        :named(name, given) => clerks.start_with(name, given)
        :same_clerk(given) => clerks.start_with(latest, given)
        :unnamed => start_with_no_name()
        :change_password => clerks.change_password(latest)
      }

      clerks.check(hall)
      expect ann.message_count() == 0 and ann.client.get("/items/{hall}/chains").status() == 403
    }

    clerks.try_invitations()
  })
}
