// Runs the built server on real sockets and files, with the largest council and messages that it
// allows. PROGRAM is its path, and URL is the address that it will listen on.
import exec
import json { Json }
import settings
import tasks
import web

data Login is Json { name: Text, password: Text }
data Session is Json { token: Text }
data Invitation is Json { id: Text, code: Text }
data Seconding is Json { second_code: Text }
data Joining is Json { code: Text, second_code: Text?, password: Text }
data Saved is Json { id: Text }
data Written is Json { text: Text }
data Message is Json { text: Text, forwarded: List<Written> }
data Asked is Json { asked_by: List<Saved> }
data Origin is Json { to: List<Saved>, forwarded: List<Written> }
data Published is Json { was_private: Origin? }
data Page<T> { results: List<T>, next: Text? }
Page<T: Json> is Json
data Chain is Json { size: Int, at_limit: Bool }
data Chains is Json { chains: List<Chain> }
data Seat is Json { lapsed: Bool, seconded_by: Saved? }
data Roll is Json { councilors: List<Seat> }
data Item is Json { limit: Int }
data Draft is Json { to: List<Text>, items: List<Text>, text: Text, forwards: Text? = none }

const password = "a long password"

// Starts the server, and waits until it says that it's ready.
fn start(clerk_name: Text = "clerk") -> exec.Child {
  program = settings.program("PROGRAM") else panic("PROGRAM isn't set")
  options = exec.Start {
    output: :pipe,
    error: :inherit,
    overrides: exec.any_environment(),
    env: [
      exec.Variable { name: "CLERK_NAME", value: clerk_name },
      exec.Variable { name: "CLERK_PASSWORD", value: password },
    ],
  }

  :started(server) = exec.start(program, options) else panic("the server didn't start")
  if Exec.stream(server, :output)?.next() is none { panic("the server didn't start") }
  server
}

fn log_in(url: Url, name: Str) -> web.Client {
  var api = web.Client { site: web.site(url) }
  token = api.post_json<Session>("/login", json.encode(Login { name, password })).token
  api.auth = web.bearer_from_secret(copy token, url)
  api
}

// Returns the new councilor's id.
fn seat(clerk: web.Client, name: Str) -> Text {
  invitation = clerk.post_json<Invitation>("/councilors", json.object().put("name", name).finish())
  join(clerk, invitation)
  invitation.id
}

fn join(clerk: web.Client, invitation: Invitation, second_code: Text? = none) {
  joining = Joining { code: invitation.code, second_code, password }
  _ = clerk.post("/join", :json(json.encode(joining)))
}

// Returns the message's id, or none if it got 409.
fn send(sender: web.Client, draft: Draft) -> Text? {
  request = web.Request { method: "POST", body: :json(json.encode(draft)) }
  outcome = sender.send("/messages", request)
  if outcome.status() == 409 { return none }
  json.decode<Saved>(outcome.require_success(request).body).id
}

// Returns the reply's status.
fn send_under_key(sender: web.Client, draft: Draft, key: Int) -> u16? {
  body = json.encode(draft)
  key_text = "{key}"
  request = web.Request {
    method: "POST",
    headers: [("idempotency-key", key_text)],
    body: :json(body),
  }

  sender.send("/messages", request).status()
}

fn put(caller: web.Client, path: Url) { _ = caller.request(path, web.Request { method: "PUT" }) }

// A running server, with 100 councilors who have joined and logged in.
data Council { server: exec.Child, clerk: web.Client, ids: List<Text>, members: List<web.Client> }

fn seat_council(url: Url) -> Council {
  server = start()
  clerk = log_in(url, "clerk")
  ids = List.filled_by(100, i => seat(clerk, "councilor {i}"))
  members = List.filled_by(100, i => log_in(url, "councilor {i}"))
  Council { server, clerk, ids, members }
}

fn Council.kill_and_start(edit self, clerk_name: Text = "clerk") {
  _ = exec.stop(@server, :kill, 0s)
  @server = start(clerk_name)
}

fn Council.invite_again(self, at: Int) -> Invitation {
  @clerk.post_json<Invitation>("/councilors/{@ids[at]}/invitation", `{}`)
}

// Returns the second code.
fn Council.second(self, at: Int, by: Int) -> Text {
  @members[by].post_json<Seconding>("/councilors/{@ids[at]}/second", `{}`).second_code
}

fn Council.rejoin(edit self, url: Url, at: Int, invitation: Invitation, second_code: Text) {
  join(@clerk, invitation, second_code)
  @members[at] = log_in(url, "councilor {at}")
}

// As many as a message can have, with the longest titles.
fn Council.add_items(self) -> List<Text> {
  title = json.object().put("title", "t".repeat(500)).finish()
  List.filled_by(10, _ => @clerk.post_json<Saved>("/items", title).id)
}

// Each half of the council talks among itself, which fills every chain to one below the limit.
fn Council.add_full_items(self) -> List<Text> {
  items = @add_items()
  for i, sender in @members {
    to = @ids[i / 50 * 50..i / 50 * 50 + 50].filter(id => id != @ids[i])
    if send(sender, Draft { to, items: copy items, text: "Hello" }) is none {
      panic("half isn't a majority")
    }
  }

  items
}

fn Council.decide(self, items: [Text]) {
  for item in items { put(@clerk, "/items/{item}/decided") }
}

fn Council.chains_on(self, item: Str) -> List<Chain> {
  @clerk.get_json<Chains>("/items/{item}/chains").chains
}

// The largest message there can be goes from the first councilor to half of the council, through a
// crash, to all of it, and into public.
fn check_largest_message(edit council: Council) {
  longest = send_longest_forward(council, council.add_full_items())
  Draft { items, text, .. } = longest.draft
  post = json.object().put("items", items).put("text", text).finish()
  _ = council.members[0].post_json<Saved>("/posts", post)

  council.kill_and_start()
  verify_saved(council, items, text)
  publish_quoted(council, longest.quoted, items[0])

  council.decide(items)
  id = use_up_quota(council, Draft { ..longest.draft, to: copy council.ids[1..] })
  ask_and_publish(council.members, id, items[0])
}

// `quoted` is the ids of the 20 messages that it quotes, oldest first.
data Forward { draft: Draft, quoted: List<Text> }

fn send_longest_forward(council: Council, items: List<Text>) -> Forward {
  Council { ids, members, .. } = council
  var draft = Draft { to: [ids[1]], items, text: "a".repeat(8_000) }, quoted = List<Text>()
  for _ in 0..20 {
    id = send(members[0], draft) else panic("a pair was stopped")
    draft.forwards = id
    quoted.push(id)
  }

  draft.to = copy ids[1..50]
  if send(members[0], draft) is none { panic("the longest forward was stopped") }
  Forward { draft, quoted }
}

// These items should have full chains, the longest forward of this text, and a post of it.
fn verify_saved(council: Council, items: List<Text>, text: Text) {
  Council { clerk, ids, members, .. } = council
  if send(members[0], Draft { to: [ids[50]], items, text }) is not none {
    panic("a chain reached the limit")
  }

  chains = council.chains_on(items[0])
  if chains.size != 200 or chains.any(chain => chain.size != 50) { panic("the chains are wrong") }
  if clerk.get_json<Page<Saved>>("/items/{items[0]}/envelopes?limit=200").results.size != 121 {
    panic("an envelope is lost")
  }

  newest = members[1].get_json<Page<Message>>("/messages?limit=200").results[0]
  if newest.forwarded.size != 20 or newest.forwarded.any(quote => quote.text != text) {
    panic("the forward is lost")
  }

  if clerk.get_json<Page<Written>>("/items/{items[9]}/posts").results != [Written { text }] {
    panic("the post is lost")
  }
}

// The pair have talked elsewhere, so publishing what the forward quotes leaves every chain full.
fn publish_quoted(council: Council, quoted: [Text], item: Str) {
  chains = council.chains_on(item)
  for id in quoted { put(council.members[0], "/messages/{id}/published") }
  if council.chains_on(item) != chains { panic("publishing changed the chains") }
}

// Returns the id of one of the messages that the quota allowed.
fn use_up_quota(council: Council, largest: Draft) -> Text {
  delivered = List.filled_by(11, _ => send(council.members[0], largest)).filter_map(id => id)
  if delivered.size != 10 {
    panic("the quota allowed {delivered.size} of the largest messages")
  }

  delivered[0]
}

// Every recipient asks for the largest message, and its sender publishes it.
fn ask_and_publish(members: [web.Client], id: Str, item: Str) {
  for recipient in members[1..] { put(recipient, "/messages/{id}/asked") }
  asked = members[0].get_json<Page<Asked>>("/messages?asked=true&item={item}").results
  if asked.map(message => message.asked_by.size) != [99] { panic("an ask is lost") }

  put(members[0], "/messages/{id}/published")

  // Posts this large end a page early.
  var page = members[0].get_json<Page<Published>>("/items/{item}/posts")
  while page.next is some(next) {
    page = members[0].get_json<Page<Published>>("/items/{item}/posts?from={next}")
  }

  origin = page.results.last()?.was_private else panic("it wasn't published")
  if origin.to.size != 99 or origin.forwarded.size != 20 { panic("it wasn't published in full") }
}

// Publishing has to go over 10,000 later messages on each of ten items.
fn check_publishing_under_many(council: Council) {
  Council { ids, members, .. } = council
  items = council.add_items()
  first = send(members[2], Draft { to: [ids[3]], items, text: "Yes" }) else panic("it was stopped")
  draft = Draft { to: [ids[4]], items, text: "Yes" }
  sent = tasks.map_index(10_000, max_tasks: 16, _ => send(members[3], draft))
  if sent.has(none) { panic("a pair was stopped") }

  put(members[2], "/messages/{first}/published")
  if council.chains_on(items[9]).map(chain => chain.size) != [2, 2] {
    panic("publishing made no room")
  }
}

// Once items with full chains are decided, ten messages on them go to the whole council, and 10,000
// go to one mailbox. Listing that mailbox and reopening an item each have to go over them all.
fn check_talk_after_a_decision(edit council: Council, url: Url) {
  items = council.add_full_items()
  council.decide(items)
  thanks = Draft { to: copy council.ids[..99], items, text: "Thanks, all." }
  for _ in 0..10 {
    if send(council.members[99], thanks) is none { panic("a decided item has a limit") }
  }

  use_every_key(edit council, url, 98, Draft { to: [council.ids[99]], items, text: "Yes" })
  close_and_list_mail(council, 99, items[9])
  reopen_over_the_limit(council, items[0])
}

// A councilor sends this 10,000 times, under a day's keys, and a new invitation forgets every one.
fn use_every_key(edit council: Council, url: Url, at: Int, draft: Draft) {
  sender = council.members[at]
  statuses = tasks.map_index(10_000, max_tasks: 16, key => send_under_key(sender, draft, key))
  if statuses.any(status => status != 201) { panic("a key was refused") }
  if send_under_key(sender, draft, 10_000) != 429 { panic("the keys have no limit") }

  invitation = council.invite_again(at)
  council.rejoin(url, at, invitation, council.second(at, by: 0))
  other = Draft { ..draft, text: "Another view" }
  for key in 0..10_000 by 99 {
    if send_under_key(council.members[at], other, key) != 201 {
      panic("a key outlasted a new invitation")
    }
  }
}

fn close_and_list_mail(council: Council, at: Int, item: Str) {
  put(council.clerk, "/items/{item}/stepped-aside/{council.ids[at]}")
  if council.members[at].send("/messages", web.Request { timeout: 3s }).status() != 200 {
    panic("closed messages hold up a mailbox")
  }
}

// For a decided item on which the whole council has since been written to.
fn reopen_over_the_limit(council: Council, item: Text) {
  _ = council.clerk.request("/items/{item}/decided", web.Request { method: "DELETE" })
  chains = council.chains_on(item)
  if chains[0].size != 100 { panic("what was sent after the decision isn't counted") }
  if chains.any(chain => chain.at_limit != (chain.size >= 51)) {
    panic("a chain is wrongly marked")
  }

  draft = Draft { to: [council.ids[2]], items: [item], text: "Yes" }
  if send(council.members[1], draft) is not none { panic("a chain over the limit was continued") }
}

// Everyone else seconds one councilor, who joins with the first of those codes.
fn check_seconding_by_all(edit council: Council, url: Url) {
  invitation = council.invite_again(99)
  second_codes = List.filled_by(99, seconder => council.second(99, by: seconder))
  council.rejoin(url, 99, invitation, second_codes[0])
  if council.clerk.get_json<Roll>("/council").councilors[99].seconded_by?.id != council.ids[0] {
    panic("the roll names the wrong seconder")
  }
}

// The whole council is invited again, and then a new clerk takes over. That leaves nobody seated,
// so this stops the server.
fn check_every_seat_lapses(take council: Council) {
  item = council.add_items()[0]
  stranger = web.Client { site: council.clerk.site }
  for at in 0..100 { _ = council.invite_again(at) }
  if stranger.get_json<Item>("/items/{item}").limit != 51 { panic("an invited seat doesn't count") }

  council.kill_and_start("another clerk")
  if stranger.get_json<Roll>("/council").councilors.count(seat => seat.lapsed) != 100 {
    panic("an invitation outlasted its clerk")
  }

  if stranger.get_json<Item>("/items/{item}").limit != 1 { panic("a lapsed seat counts") }
  if exec.stop(council.server, :term, 10s) is not :exited(0) {
    panic("the server didn't stop cleanly")
  }
}

// Each check adds any items that it needs, and all but the last leave everyone joined and logged
// in. So those can run alone, or in any order.
fn main() {
  url = settings.url("URL") else panic("URL isn't set")
  var council = seat_council(url)
  check_largest_message(edit council)
  check_publishing_under_many(council)
  check_talk_after_a_decision(edit council, url)
  check_seconding_by_all(edit council, url)
  check_every_seat_lapses(council)
}
