// Steps that the tests of the whole server share. They run it on a simulated network, disk and
// clock.
import json { Json }
import server/scenarios { Reply, TestClient, anonymous, as_user, start, start_command }
import ./main

pub const clerk_settings: List<Str> = ["CLERK_NAME=clerk", "CLERK_PASSWORD=clerk password"]

pub fn with_server(scene: fn()) { scenarios.run(main.main, settings: clerk_settings, scene) }

// Data from the last build before each feature. Each was written in a scene, so that a scene can
// log in to it, and has `set_up_council`'s council.

// Di sent Ed "Dredge it." on the pond, and he forwarded it back to her with "Why?".
pub const before_publishing = embed "../test/before-publishing/"

// Ann sent Bo "Sell it." on the hall, Di wrote to Ed on the pond, and both were decided. Then Di
// published her message, and Ann wrote to Cy on the pond.
pub const before_reopening = embed "../test/before-reopening/"

// A minute before it stopped, Fay had been invited, and Gus had joined, been invited again and been
// seconded.
pub const before_lapsing = embed "../test/before-lapsing/"

pub fn with_old_data(files: [(Str, [u8])], settings: [Str] = [], scene: fn()) {
  scenarios.run(main.main, settings: settings + ["DATA=."], files: files, scene)
}

pub fn start_as(name: Str) {
  start(["CLERK_NAME={name}", "CLERK_PASSWORD={name} password"])
}

// Returns what the server logged.
pub fn start_fails(name: Str, password: Str) -> Text {
  server = start_command("CLERK_NAME='{name}' CLERK_PASSWORD='{password}'")
  expect server.wait_for_exit(10s) is some(code) and code != 0
  server.stderr()
}

pub fn try_log_in(name: Str, password: Str? = none) -> Reply {
  usual = "{name} password"
  body = json.object().put("name", name).put("password", password else usual)
  anonymous().post("/login", body.finish())
}

pub fn log_in(name: Str) -> TestClient { as_user(name).with_login(try_log_in(name)) }

pub fn invite(clerk: TestClient, name: Str) -> Reply {
  clerk.post("/councilors", json.object().put("name", name).finish())
}

// Returns the new code.
pub fn invite_again(clerk: TestClient, id: Str) -> Text {
  clerk.post("/councilors/{id}/invitation", "").text_at("code")
}

pub fn mark_left(clerk: TestClient, id: Str) -> Reply { clerk.put("/councilors/{id}/left", "") }

pub fn join(name: Str, code: Str, second_code: Str? = none) -> Reply {
  var body = json.object().put("code", code).put("password", "{name} password")
  if second_code is some(second) { body = body.put("second_code", second) }
  anonymous().post("/join", body.finish())
}

pub data Member { id: Text, client: TestClient }

// Invites a councilor, who joins and logs in.
pub fn seat(clerk: TestClient, name: Str) -> Member {
  invitation = invite(clerk, name)
  expect join(name, invitation.text_at("code")).status() == 204
  Member { id: invitation.text_at("id"), client: log_in(name) }
}

// Invites a councilor again, who joins with a second code and logs in.
pub fn rejoin(clerk: TestClient, member: Member, name: Str, seconder: Member) -> Member {
  code = invite_again(clerk, member.id)
  expect join(name, code, seconder.second_code(member.id)).status() == 204
  Member { id: member.id, client: log_in(name) }
}

// Returns the new item's id.
pub fn add_item(clerk: TestClient, title: Str) -> Text {
  clerk.post("/items", json.object().put("title", title).finish()).text_at("id")
}

pub fn decide(clerk: TestClient, item: Str) -> Reply { clerk.put("/items/{item}/decided", "") }

pub fn reopen(clerk: TestClient, item: Str) -> Reply { clerk.delete("/items/{item}/decided") }

pub fn adopt_limit(clerk: TestClient, limit: Int) -> Reply {
  clerk.put("/council/limit", json.object().put("limit", limit).finish())
}

pub fn limit_on(item: Str) -> Int { anonymous().get("/items/{item}").int_at("limit") }

pub data Council { clerk: TestClient, members: [Member; 5], hall: Text, pond: Text }

// Five councilors, of whom three are a majority, and two items.
pub fn set_up_council() -> Council {
  clerk = log_in("clerk")
  members = [
    seat(clerk, "ann"),
    seat(clerk, "bo"),
    seat(clerk, "cy"),
    seat(clerk, "di"),
    seat(clerk, "ed"),
  ]
  Council { clerk, members, hall: add_item(clerk, "Hall"), pond: add_item(clerk, "Pond") }
}

fn find_member(position: Int) -> Member {
  roll = anonymous().get("/council")
  Member {
    id: roll.text_at("councilors.{position}.id"),
    client: log_in(roll.text_at("councilors.{position}.name")),
  }
}

// Logs in to `set_up_council`'s council, in data that an earlier build wrote.
pub fn find_council() -> Council {
  members = [find_member(0), find_member(1), find_member(2), find_member(3), find_member(4)]
  agenda = anonymous().get("/items")
  (hall, pond) = (agenda.text_at("results.1.id"), agenda.text_at("results.0.id"))
  Council { clerk: log_in("clerk"), members, hall, pond }
}

// The same councilor, sending every write under this idempotency key.
pub fn Member.with_key(self, key: Str) -> Member {
  Member { id: @id, client: @client.with_header("idempotency-key", key) }
}

pub fn Member.second(self, seat_id: Str) -> Reply {
  @client.post("/councilors/{seat_id}/second", "")
}

// Returns the second code.
pub fn Member.second_code(self, seat_id: Str) -> Text { @second(seat_id).text_at("second_code") }

pub fn Member.step_aside(self, item: Str) {
  expect @client.put("/items/{item}/stepped-aside/{@id}", "").status() == 200
}

pub fn Member.write(self, to: [Member], items: [Text], text: Str = "My view") -> Reply {
  body = json.object().put("to", to.map(member => member.id)).put("items", items)
  @client.post("/messages", body.put("text", text).finish())
}

pub fn Member.forward(
  self,
  id: Str,
  to: [Member],
  items: [Text] = [],
  text: Str = "See this",
) -> Reply {
  body = json.object().put("to", to.map(member => member.id)).put("items", items)
  @client.post("/messages", body.put("text", text).put("forwards", id).finish())
}

pub fn Member.post(self, items: [Text], text: Str) -> Reply {
  @client.post("/posts", json.object().put("items", items).put("text", text).finish())
}

pub fn Member.publish(self, id: Str) -> Reply { @client.put("/messages/{id}/published", "") }

pub fn Member.ask(self, id: Str) -> Reply { @client.put("/messages/{id}/asked", "") }

// The clerk, for trying what only a councilor may do.
pub fn Council.clerk_as_member(self) -> Member { Member { id: "", client: @clerk } }

pub fn Member.message_count(self) -> Int { @client.get("/messages").int_at("results.size") }

data Written { text: Text }
data Listed is Json { results: List<Written>, next: Text? }

// The texts in their list of messages under this query, read one to a page.
pub fn Member.finds(self, query: Str) -> List<Text> {
  var texts = List<Text>(), from = ""
  loop {
    page = json.decode<Listed>(@client.get("/messages?{query}&limit=1&from={from}").body)
    expect page.results.size == 1 or (from.is_empty() and page.next is none)
    texts.extend(page.results.map(message => message.text))
    from = page.next else return texts
  }
}

pub fn posts_on(item: Str) -> Reply { anonymous().get("/items/{item}/posts") }

// The texts of an item's posts, oldest first.
pub fn texts_on(item: Str) -> List<Text> {
  json.decode<Listed>(posts_on(item).body).results.map(post => post.text)
}

pub fn is_refused(reply: Reply, status: Int, code: Str) -> Bool {
  reply.status() == status and reply.text_at("error") == code
}

data Seat { name: Text, lapsed: Bool }
data Roll is Json { councilors: List<Seat> }

pub fn lapsed_names() -> List<Text> {
  roll = json.decode<Roll>(anonymous().get("/council").body)
  roll.councilors.filter(councilor => councilor.lapsed).map(councilor => councilor.name)
}

pub data Named { name: Text }

pub data Chain {
  councilor: Named,
  direction: Text,
  size: Int,
  at_limit: Bool,
  members: List<Named>,
}

data Chains is Json { chains: List<Chain> }

pub fn shown_chains(clerk: TestClient, item: Str) -> List<Chain> {
  json.decode<Chains>(clerk.get("/items/{item}/chains").body).chains
}

// Returns a line for each chain, such as "ann outward: ann bo".
pub fn chain_lines(clerk: TestClient, item: Str) -> List<Text> {
  shown_chains(clerk, item).map(chain => {
    "{chain.councilor.name} {chain.direction}: {chain.members.map(member => member.name).join(" ")}"
  })
}
