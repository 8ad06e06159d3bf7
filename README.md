# Keeping Council Business Public

This is an HTTP messaging service for a parish council. It keeps a deciding majority from discussing
an agenda item in private, even through a chain of separate conversations.

Councilors tag each private message with the items that it's about. The service follows whose views
have reached whom, in time order and through forwards. It stops a message that would bring a chain
to the council's limit, and offers to post it publicly instead. The clerk keeps the roll and the
agenda, and sees the chains, but never a private text.

## An example

Build the server, and start it on an empty folder:

    stet build
    DATA=$(mktemp -d) CLERK_NAME=clerk CLERK_PASSWORD='a long password' tmp/main

Then run this in another terminal, with `python3` and `curl` 7.82 or later. It seats a council of
five, of whom three are a majority. Ann writes to Bo, and Bo is stopped from writing on to Cy. He
posts in public instead, and the clerk looks at the chains.

```sh
call() { token=$1 route=$2; shift 2; curl -s "127.0.0.1:8080$route" -H "Authorization: Bearer $token" "$@"; }
show() { call "$@" -w ' -> %{http_code}\n'; }
field() { python3 -c "import json, sys; print(json.load(sys.stdin)['$1'])"; }
log_in() { call - /login --json "{\"name\":\"$1\",\"password\":\"a long password\"}" | field token; }
seat() {
  invitation=$(call "$clerk" /councilors --json "{\"name\":\"$1\"}")
  call - /join --json "{\"code\":\"$(echo "$invitation" | field code)\",\"password\":\"a long password\"}"
  echo "$invitation" | field id
}

clerk=$(log_in clerk)
ann=$(seat ann) bo=$(seat bo) cy=$(seat cy) di=$(seat di) ed=$(seat ed)
hall=$(call "$clerk" /items --json '{"title":"Sale of the village hall"}' | field id)

show "$(log_in ann)" /messages --json "{\"to\":[\"$bo\"],\"items\":[\"$hall\"],\"text\":\"Sell it.\"}"
show "$(log_in bo)" /messages --json "{\"to\":[\"$cy\"],\"items\":[\"$hall\"],\"text\":\"Agreed?\"}"
show "$(log_in bo)" /posts --json "{\"items\":[\"$hall\"],\"text\":\"Agreed?\"}"
show "$clerk" "/items/$hall/chains"
```

It prints each reply and its status on a line. Here `…` stands for ids and other long parts.

```text
{"id":"…"} -> 201
{"error":"chain_limit","message":"Nothing was sent, …","offer":{"method":"POST","path":"/posts",…}} -> 409
{"id":"…","from":{"id":"…","name":"bo"},…,"text":"Agreed?","was_private":null} -> 201
{"chains":[{"councilor":{"id":"…","name":"ann"},"direction":"outward","size":2,"at_limit":false,…}]} -> 200
```

## Chains and limits

Each councilor has two chains on an item. The *outward* one is everyone their views have reached,
and the *inward* one is everyone whose views have reached them. Both include that councilor.

An item's limit is a majority of those who can vote on it, or a lower number that the clerk records.
No message may bring a chain to it, so with a limit of 4, a chain holds at most 3. A sender can make
room by publishing a message that they've already sent, which takes it out of the chains, and a
recipient can ask them to. A decided item has no limit, but the clerk can reopen it. All of its
still-private messages then count, including any that were sent while it was decided.

A councilor who has stepped aside from an item has no vote on it. An invited councilor has a vote
until their invitation *lapses*, which it does if it's unused after a week. Its code then gets 403
`bad_code`, and the seat counts toward no majority until it's invited again, even if it has been
joined before. The service can't tell a vacancy from a councilor who hasn't got round to joining, so
it takes the lower limit. A lapsed seat is still `invited`, and still takes one of the 100.

NOTES.md has the smaller rules.

## Running it for a council

`CLERK_NAME` and `CLERK_PASSWORD` create the clerk's account at the first start. `HOST` and `PORT`
default to 127.0.0.1:8080, and `DATA` to the folder data/. Put a TLS proxy in front of it that adds
`X-Forwarded-For`, list its names in `HOSTS`, and set `STET_BEHIND_PROXY=https`. Without that last
one, all clients count as one, and anyone can lock a councilor out by guessing at their password.

The data isn't encrypted, so whoever runs the machine can read every message. Don't let that be the
clerk.

`GET /healthz` doesn't show that writes are failing. It gives 200 even while nothing can be saved,
so watch the log for 5xx replies too.

All of the data is kept in memory. A councilor who uses their whole quota can add about 400 MB, and
once three quarters of the memory (`STET_MEMORY`, or the machine's) is in use, every councilor's
writes get 507.

Publishing goes over every private message on that message's undecided items, while other writes
wait. On ten items with 40,000 short messages, that took half a second, and with 3,000 messages to
49 recipients each, 0.8 seconds. It gives up after 30 seconds, or sooner if it has kept another
write waiting for 10, and changes nothing. Reopening does the same for its one item. That took 0.3
seconds with 175,000 short messages, and 3.4 seconds with 30,000 messages to 99 recipients each.

### At an election

The clerk should leave returning councilors seated, and only mark as left those who have gone. A
seat that has been joined before can only be joined again with a second code from a councilor who
has joined. With nobody joined, nobody can second, so a council that's all invited again is shut out
until the clerk seats someone new.

### Replacing the clerk

To replace the clerk, start with a new `CLERK_NAME` and `CLERK_PASSWORD`. After a start with
`CLERK_NAME`, that account is the only clerk, and every other is shut out for good. A start that
shuts out a clerk also makes every unused invitation lapse, so the new clerk has to invite those
councilors again. A start without `CLERK_NAME` changes nothing. If it names a councilor or a former
clerk, or the account can't be made, the server says why, exits with a failure, and changes nothing.

**A mistyped `CLERK_NAME` replaces the clerk for good.** After one start as `clrek`, the name `clerk`
can never be used again.

A new password alone doesn't hand the job over. If a start names the current clerk, and gives a
`CLERK_PASSWORD` other than the one that the account was made with, it fails in the same way, and
says that a new clerk needs a new name. The original still starts the server after the clerk has
changed theirs by `PUT /password`, and doesn't undo that change. So does a missing or empty one.

### Upgrading

**When you upgrade from a build in which invitations didn't lapse, every unused invitation lapses at
once.** Its code stops working and limits may fall, until the clerk invites that councilor again.
Take a backup before that upgrade, since an earlier build may not open the data again.

Earlier builds didn't record a clerk's original password. For a clerk whom one of those made, the
first `CLERK_PASSWORD` that a start gives with their name is taken as the original, unchecked. So
that one start can't notice a new password, which won't log anyone in.

## Routes

| Who | Route | Body, or what it gives |
|-|-|-|
| Anyone | `GET /council` | The roll, and the limit that the clerk recorded. `seconded_by` is whose second code was used at a councilor's latest joining, or null. `lapsed` is true while their invitation has lapsed |
| | `GET /items`, `GET /items/:id` | Each item's limit, decision, and who has stepped aside. `reopened_at` is when it was last reopened, or null |
| | `GET /items/:id/posts` | Public posts, oldest first. A published message is placed by when it was published, and its `was_private` is `{id, to, sent_at, forwarded}`. Any other post's is null |
| | `POST /join` | `{code, password}` accepts an invitation. A seat that has been joined before needs a `second_code` too |
| | `POST /login` | `{name, password}` gives a bearer `token` |
| | `GET /healthz` | 200 while it's serving, even if writes are failing |
| Signed in | `POST /logout`, `PUT /password` | `{old_password, new_password}` for the second |
| Councilor | `POST /messages` | `{to, items, text}`, and to forward a message, its id as `forwards` |
| | `GET /messages`, `GET /messages/:id` | What they've sent and received, newest first. `published_at` is null while it's private. `asked_by` shows its sender everyone who asked, and a recipient only themself |
| | `GET /messages?item=ID&asked=true` | Either filter, or both: those about that item, and their own that are asked for and still private |
| A message's sender | `PUT /messages/:id/published` | Makes it a post on each of its items, for good, and gives the message. A forward gets 409 `quotes_private` until all that it quotes is published |
| A message's recipient | `PUT /messages/:id/asked` | Asks its sender to publish it, and gives the message |
| Councilor | `POST /posts` | `{items, text}` |
| | `POST /councilors/:id/second` | A `second_code` to hand over in person, if that seat has been joined before and is invited again. Any other seat gets 409. It replaces only that councilor's earlier one, so any seconder's latest code serves |
| That councilor, or the clerk | `PUT /items/:id/stepped-aside/:councilor` | |
| Clerk | `POST /councilors` | `{name}` gives a `code` to hand over, good for a week |
| | `POST /councilors/:id/invitation` | A new `code`, as for a forgotten password |
| | `PUT /councilors/:id/left` | |
| | `PUT /council/limit` | `{limit}`, of 2 or more |
| | `POST /items`, `PUT /items/:id/decided` | `{title}` for the first |
| | `DELETE /items/:id/decided` | Reopens the item, and gives it. If it isn't decided, nothing changes |
| | `GET /items/:id/chains` | Each chain's members, largest first. `at_limit` is true if the item is undecided and the chain is at or over its present limit |
| | `GET /items/:id/envelopes` | Who wrote to whom and when, oldest first, with `published_at` |

Councilors and items are named by id. A list of items, posts, messages or envelopes is
`{results, next}`, and takes `?from=NEXT&limit=50`, where the limit is from 1 to 200. A write may be
retried under the same `idempotency-key` header. An error is `{error, message}`. A stopped message
gets 409, with the `item`, and either `stepped_aside` with the `councilor`, who is its sender or a
recipient, or `chain_limit` with an `offer`, which is the request that would post it publicly.

## How sure it is

A private message is stored as an *envelope*, which names its sender, recipients, items and quoted
authors, and as a *copy* of its text for each *party*, meaning its sender and each recipient.

**Proved for every route,** including any that's added later (`State.rules` in src/state.stet):
- While an item is undecided, no message completes the spread of one councilor's views to a group as
  large as its limit, or the gathering of such a group's views by one councilor. A chain can still
  come to be at the limit without a message: when the limit falls, or when an item is reopened after
  free talk.
- An undecided item's chains are just who has reached whom in its still-private messages, forward in
  time, with each councilor counted once, so they take in every relay. They only shrink when one of
  those messages is published or the item is reopened. They don't change while it stays decided.
- No message is saved if a chain that it's part of would be at an undecided item's limit, if a party
  has stepped aside from one of its items, or if a party hasn't joined.
- Each party gets a copy, and nobody else does. Copies, envelopes and posts are never changed or
  removed.
- Only its author makes a post. Only its sender publishes a message, and that's never undone. It
  becomes one post, in the sender's name and on all of its items, and only quotes words that their
  author had already published.
- Only a recipient asks for a message to be published, only for themself and only while it's
  private.
- Only the clerk changes the roll (apart from a councilor's joining), the recorded limit, titles and
  decisions. Only that councilor or the clerk records a stepping aside, and that's never undone.
- A decision keeps its time until the clerk reopens the item. Only a reopening changes
  `reopened_at`, and it always sets it to the time of that reopening.
- A seat that has been joined before is only joined again once its latest invitation has been
  seconded, by someone who was a joined councilor at the time. The roll then records who, and
  nothing else changes that record, or makes a seat count as never joined.
- A councilor only stores or replaces their own second code for a seat, and nobody removes one.
- Nobody joins on an invitation that has lapsed. Only a new invitation gives a seat more time, and
  no councilor can cut it short.
- The record of a clerk's original password is never changed or removed.

The first two assume that the data began empty and that only these routes have changed it
(src/record.stet). Nothing compares the stored chains with the stored messages at a start. The rest
are also checked on every change (src/safeguards/).

**Proved of the functions that routes call:**
- An item's limit is exactly a majority of its voters, or the one that the clerk recorded if that's
  lower. The voters are those who have joined or whose invitation hasn't lapsed, less any who have
  stepped aside from it. So an unused invitation can raise it, but only until it lapses.
- A chain is shown as `at_limit` exactly when its item is undecided, and the size that's shown is at
  or over that limit.
- A well-formed message is accepted exactly when its recipients have joined, its items exist, no
  party has stepped aside from one, and every chain that it's part of stays below the limit on each
  undecided one. Sending never makes a post.
- A refused message saves nothing. The reason is true, and names only the message's own items and
  parties. If the sender has stepped aside, no recipient is named for that.
- An accepted message is stored with the sender, recipients and items that were asked for, and with
  its text in every copy. Each recipient can then open it.
- A councilor can only forward a message that they can open. The forward has all of the original's
  items, and quotes it word for word, with that one's own quotes. Its envelope names the authors
  that it quotes, and no others.
- A councilor can open a message exactly when they have a copy, it came after their latest
  invitation, and they either sent it or haven't stepped aside from any of its items. They then get
  that copy's text. There's no other way to read a copy.
- A sender can only publish a message that they can open, and always may if it isn't a forward. A
  forward waits until the very message that it forwards is published, unless it's from a build that
  didn't record which that was. The post has the text and the quotes, word for word.
- Publishing makes the chains of the message's undecided items just what their remaining private
  messages make them, and changes nothing else on the agenda.
- Reopening is accepted exactly when the item exists. A decided item becomes undecided, with just
  the chains that its still-private messages make, and only `reopened_at` changes besides. If it
  wasn't decided, nothing changes.
- An ask is accepted exactly when it's from a recipient who can open the message, and changes
  nothing but the asks. The sender is shown all of those, and anyone else just their own.
- Someone with an invitation's code gets the seat exactly when that hasn't lapsed, and either the
  seat has never been joined or they also have some councilor's latest second code for that
  invitation. The roll then names that councilor. Otherwise the roll and the second codes stay as
  they were.
- When a start shuts out a clerk, every unused invitation lapses in the same change.
- The clerk can only reset a councilor's password by a new invitation, which closes all of that
  councilor's earlier messages.
- The clerk's chains and envelopes, and the reply to `GET /messages/:id`, don't depend on the text
  in anyone else's copy of a message, or on how much storage its sender has used. That includes
  their refusals, but not their timing.

A write that these rules accept can still fail, for the quota, a lack of memory or disk, or taking
too long. After a 5xx or no reply, a write may have been saved, so retry it under the same
`idempotency-key`. The proofs trust the library's sign-in and store, and most say nothing of a call
that panics, which saves nothing.

**Checked at run time:** the 100 seats, the storage quota, and that each new message or invitation
has a later id than all of those before it. The proofs take that order for the order in time.

**Only tested:**
- That each route calls those functions with its caller and its request, and saves or shows just
  what they give. Which requests count as well-formed.
- The rest of what replies show: the list of messages and its filters, the clerk's view, the offer,
  that anyone can read all of a published message and who it went to, and that anyone can see when
  an item was reopened.
- That a forward can be published once all that it quotes has been, and which message an old forward
  is taken to quote. That publishing or asking again saves nothing.
- That no other reply gives away an ask.
- That no other reply gives away a private text, even to whoever holds a seat next and retries its
  old requests. That no reply to anyone but its sender shows that a message was stopped, and that a
  refusal's reply doesn't say who is in the chain.
- That the quota is charged for what a councilor's messages, posts and publishing store.
- That no text reaches the log, and no stopped one reaches the disk.
- That a second code is shown only to its seconder, and that a wrong one leaves the invitation's
  code usable.
- Invitation codes, logging in, and that an old session ends on leaving or a new invitation.
- That an invitation lasts for a week, that each route goes by the server's clock, and the roll's
  `lapsed`.
- That a start leaves only the clerk that it names, that a former clerk can't get back in, and that
  no other start makes an invitation lapse.
- Which passwords start the server.
- That old data is upgraded as NOTES.md says, that its unused invitations lapse, that its messages
  can be published, and that its decided items can be reopened.
- Races, crashes and retries.

The tests include a plain model of a council of seven, and a run of the built server at its largest
sizes.

**Not covered:** the service takes tags on trust, and knows nothing of talk elsewhere, or of text
that's copied by hand under another tag. A councilor can work out who is in a chain from which of
their messages are stopped. Restoring a backup forgets the chains that have formed since, though
their members don't. A message whose sender has left or been invited again can't be published, so it
counts whenever its item is undecided, and so does any forward that quotes it.

A majority may talk in private while an item is decided, and the clerk may then reopen it. The
clerk's chains then show that talk, but the public only sees that there was a reopening.

A dishonest clerk can take over a seat without help, and then read its new mail and write in its
name. They could use its first invitation themselves, or have a new one seconded by a councilor,
even an invented one, whom the roll would then show as the seconder. Replacing the clerk doesn't
take back a seat that they've already joined, until the new clerk invites that councilor again.
