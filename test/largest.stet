// Runs the built server on real sockets and files, with the largest council and messages that it
// allows. PROGRAM is its path, and URL is the address that it will listen on.
import exec
import json { Json }
import settings
import tasks
import web

data Login is Json { name: Text, password: Text }
data Session is Json { token: Text }
data Invitation is Json { id: Text, code: Text }
data Seconding is Json { second_code: Text }
data Joining is Json { code: Text, second_code: Text?, password: Text }
data Saved is Json { id: Text }
data Written is Json { text: Text }
data Message is Json { text: Text, forwarded: List<Written> }
data Asked is Json { asked_by: List<Saved> }
data Origin is Json { to: List<Saved>, forwarded: List<Written> }
data Published is Json { was_private: Origin? }
data Page<T> { results: List<T>, next: Text? }
Page<T: Json> is Json
data Chain is Json { size: Int, at_limit: Bool }
data Chains is Json { chains: List<Chain> }
data Seat is Json { lapsed: Bool, seconded_by: Saved? }
data Roll is Json { councilors: List<Seat> }
data Item is Json { limit: Int }
data Draft is Json { to: List<Text>, items: List<Text>, text: Text, forwards: Text? = none }

const password = "a long password"

// Starts the server, and waits until it says that it's ready.
fn start(clerk_name: Text = "clerk") -> exec.Child {
  program = settings.program("PROGRAM") else panic("PROGRAM isn't set")
  options = exec.Start {
    output: :pipe,
    error: :inherit,
    overrides: exec.any_environment(),
    env: [
      exec.Variable { name: "CLERK_NAME", value: clerk_name },
      exec.Variable { name: "CLERK_PASSWORD", value: password },
    ],
  }

  :started(server) = exec.start(program, options) else panic("the server didn't start")
  if Exec.stream(server, :output)?.next() is none { panic("the server didn't start") }
  server
}

fn log_in(url: Url, name: Str) -> web.Client {
  var api = web.Client { site: web.site(url) }
  token = api.post_json<Session>("/login", json.encode(Login { name, password })).token
  api.auth = web.bearer_from_secret(copy token, url)
  api
}

// Returns the new councilor's id.
fn seat(clerk: web.Client, name: Str) -> Text {
  invitation = clerk.post_json<Invitation>("/councilors", json.object().put("name", name).finish())
  join(clerk, invitation)
  invitation.id
}

fn join(clerk: web.Client, invitation: Invitation, second_code: Text? = none) {
  joining = Joining { code: invitation.code, second_code, password }
  _ = clerk.post("/join", :json(json.encode(joining)))
}

// Returns the message's id, or none if it got 409.
fn send(sender: web.Client, draft: Draft) -> Text? {
  request = web.Request { method: "POST", body: :json(json.encode(draft)) }
  outcome = sender.send("/messages", request)
  if outcome.status() == 409 { return none }
  json.decode<Saved>(outcome.require_success(request).body).id
}

// Returns the reply's status.
fn send_under_key(sender: web.Client, draft: Draft, key: Int) -> u16? {
  body = json.encode(draft)
  key_text = "{key}"
  request = web.Request {
    method: "POST",
    headers: [("idempotency-key", key_text)],
    body: :json(body),
  }

  sender.send("/messages", request).status()
}

// A councilor uses a whole day's keys, and a new invitation forgets every one.
fn use_every_key(url: Url, clerk: web.Client, name: Str, id: Str, draft: Draft) {
  sender = log_in(url, name)
  statuses = tasks.map_index(10_000, max_tasks: 16, key => send_under_key(sender, draft, key))
  if statuses.any(status => status != 201) { panic("a key was refused") }
  if send_under_key(sender, draft, 10_000) != 429 { panic("the keys have no limit") }
  invitation = clerk.post_json<Invitation>("/councilors/{id}/invitation", `{}`)
  seconding = log_in(url, "councilor 0").post_json<Seconding>("/councilors/{id}/second", `{}`)
  join(clerk, invitation, seconding.second_code)
  (successor, other) = (log_in(url, name), Draft { ..draft, text: "Another view" })
  for key in 0..10_000 by 99 {
    if send_under_key(successor, other, key) != 201 { panic("a key outlasted a new invitation") }
  }
}

fn put(councilor: web.Client, id: Str, what: Str) {
  _ = councilor.request("/messages/{id}/{what}", web.Request { method: "PUT" })
}

// Every recipient asks for the largest message, and its sender publishes it.
fn publish_the_largest(councilors: [web.Client], id: Str, item: Str) {
  for recipient in councilors[1..] { put(recipient, id, "asked") }
  asked = councilors[0].get_json<Page<Asked>>("/messages?asked=true&item={item}").results
  if asked.map(message => message.asked_by.size) != [99] { panic("an ask is lost") }

  put(councilors[0], id, "published")

  // Posts this large end a page early.
  var page = councilors[0].get_json<Page<Published>>("/items/{item}/posts")
  while page.next is some(next) {
    page = councilors[0].get_json<Page<Published>>("/items/{item}/posts?from={next}")
  }

  origin = page.results.last()?.was_private else panic("it wasn't published")
  if origin.to.size != 99 or origin.forwarded.size != 20 { panic("it wasn't published in full") }
}

// Publishing has to go over 10,000 later messages on each of ten items.
fn publish_under_many(clerk: web.Client, councilors: [web.Client], ids: [Text]) {
  items = List.filled_by(10, _ => clerk.post_json<Saved>("/items", `{"title":"Busy"}`).id)
  first =
    send(councilors[2], Draft { to: [ids[3]], items, text: "Yes" }) else panic("it was stopped")
  draft = Draft { to: [ids[4]], items, text: "Yes" }
  sent = tasks.map_index(10_000, max_tasks: 16, _ => send(councilors[3], draft))
  if sent.has(none) { panic("a pair was stopped") }

  put(councilors[2], first, "published")
  chains = clerk.get_json<Chains>("/items/{items[9]}/chains").chains
  if chains.map(chain => chain.size) != [2, 2] { panic("publishing made no room") }
}

// Reopening has to go over the 10,000 messages that were sent while the item was decided, some of
// them to the whole council.
fn reopen_under_many(clerk: web.Client, councilors: [web.Client], ids: [Text], item: Text) {
  _ = clerk.request("/items/{item}/decided", web.Request { method: "DELETE" })
  chains = clerk.get_json<Chains>("/items/{item}/chains").chains
  if chains[0].size != 100 { panic("what was sent after the decision isn't counted") }
  if chains.any(chain => chain.at_limit != (chain.size >= 51)) {
    panic("a chain is wrongly marked")
  }

  if send(councilors[1], Draft { to: [ids[2]], items: [item], text: "Yes" }) is not none {
    panic("a chain over the limit was continued")
  }
}

// Everyone else seconds one councilor, who joins with the first of those codes.
fn second_by_all(clerk: web.Client, councilors: [web.Client], ids: [Text]) {
  invitation = clerk.post_json<Invitation>("/councilors/{ids[99]}/invitation", `{}`)
  secondings = councilors[..99].map(seconder => {
    seconder.post_json<Seconding>("/councilors/{ids[99]}/second", `{}`)
  })

  join(clerk, invitation, secondings[0].second_code)
  if clerk.get_json<Roll>("/council").councilors[99].seconded_by?.id != ids[0] {
    panic("the roll names the wrong seconder")
  }
}

// The whole council is invited again, and then a new clerk takes over.
fn lapse_every_seat(edit server: exec.Child, clerk: web.Client, ids: [Text], item: Str) {
  for id in ids {
    _ = clerk.post_json<Invitation>("/councilors/{id}/invitation", `{}`)
  }

  if clerk.get_json<Item>("/items/{item}").limit != 51 { panic("an invited seat doesn't count") }

  _ = exec.stop(server, :kill, 0s)
  server = start("another clerk")
  stranger = web.Client { site: clerk.site }
  if stranger.get_json<Roll>("/council").councilors.count(seat => seat.lapsed) != 100 {
    panic("an invitation outlasted its clerk")
  }

  if stranger.get_json<Item>("/items/{item}").limit != 1 { panic("a lapsed seat counts") }
}

fn main() {
  url = settings.url("URL") else panic("URL isn't set")
  var server = start()
  clerk = log_in(url, "clerk")
  ids = List.filled_by(100, i => seat(clerk, "councilor {i}"))
  var councilors = List.filled_by(100, i => log_in(url, "councilor {i}"))
  title = json.object().put("title", "t".repeat(500)).finish()
  items = List.filled_by(10, _ => clerk.post_json<Saved>("/items", title).id)
  text = "a".repeat(8_000)

  // Each half of the council talks among itself, which fills every chain to one below the limit.
  for i, sender in councilors {
    to = ids[i / 50 * 50..i / 50 * 50 + 50].filter(id => id != ids[i])
    if send(sender, Draft { to, items: copy items, text: "Hello" }) is none {
      panic("half isn't a majority")
    }
  }

  // The longest forward there can be.
  var latest: Text? = none, quoted = List<Text>()
  for _ in 0..20 {
    latest = send(councilors[0], Draft {
      to: [ids[1]],
      items: copy items,
      text: copy text,
      forwards: latest,
    }) else panic("a pair was stopped")

    quoted.push(latest else panic("it was just set"))
  }

  longest = Draft { to: copy ids[1..50], items, text, forwards: latest }
  if send(councilors[0], longest) is none { panic("the longest forward was stopped") }
  _ = councilors[0].post_json<Saved>(
    "/posts",
    json.object().put("items", items).put("text", text).finish(),
  )

  // All of that is really on the disk.
  _ = exec.stop(server, :kill, 0s)
  server = start()
  if send(councilors[0], Draft { to: [ids[50]], items, text }) is not none {
    panic("a chain reached the limit")
  }

  chains = clerk.get_json<Chains>("/items/{items[0]}/chains").chains
  if chains.size != 200 or chains.any(chain => chain.size != 50) { panic("the chains are wrong") }
  if clerk.get_json<Page<Saved>>("/items/{items[0]}/envelopes?limit=200").results.size != 121 {
    panic("an envelope is lost")
  }

  newest = councilors[1].get_json<Page<Message>>("/messages?limit=200").results[0]
  if newest.forwarded.size != 20 or newest.forwarded.any(quote => quote.text != text) {
    panic("the forward is lost")
  }

  if clerk.get_json<Page<Written>>("/items/{items[9]}/posts").results != [Written { text }] {
    panic("the post is lost")
  }

  // The pair have talked elsewhere, so publishing what that forward quotes leaves every chain full.
  for id in quoted { put(councilors[0], id, "published") }
  recounted = clerk.get_json<Chains>("/items/{items[0]}/chains").chains
  if recounted != chains { panic("publishing changed the chains") }
  publish_under_many(clerk, councilors, ids)

  // Once it's all decided, that forward can go to everyone, until it uses up its sender's quota.
  for item in items {
    _ = clerk.request("/items/{item}/decided", web.Request { method: "PUT" })
  }

  to_everyone = Draft { ..longest, to: copy ids[1..] }
  delivered = List.filled_by(11, _ => send(councilors[0], to_everyone)).filter_map(id => id)
  if delivered.size != 10 {
    panic("the quota allowed {delivered.size} of the largest messages")
  }

  publish_the_largest(councilors, delivered[0], items[0])

  use_every_key(url, clerk, "councilor 98", ids[98], Draft { to: [ids[99]], items, text: "Yes" })

  // That left 10,000 messages in one mailbox, on items whose chains are full. Once they're closed,
  // listing it has to pass over them all.
  _ = clerk.request("/items/{items[9]}/stepped-aside/{ids[99]}", web.Request { method: "PUT" })
  if councilors[99].send("/messages", web.Request { timeout: 3s }).status() != 200 {
    panic("closed messages hold up a mailbox")
  }

  reopen_under_many(clerk, councilors, ids, items[0])
  councilors[98] = log_in(url, "councilor 98")  // Their session ended with their keys.
  second_by_all(clerk, councilors, ids)
  lapse_every_seat(edit server, clerk, ids, items[0])

  if exec.stop(server, :term, 10s) is not :exited(0) { panic("the server didn't stop cleanly") }
}
