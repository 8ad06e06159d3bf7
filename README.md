# Keeping Council Business Public

This is an HTTP messaging service for a parish council. It keeps a deciding majority from discussing
an agenda item in private, even through a chain of separate conversations.

Councilors tag each private message with the items that it's about. The service follows whose views
have reached whom, in time order and through forwards. It stops a message that would bring a chain
to the council's limit, and offers to post it publicly instead. The clerk keeps the roll and the
agenda, and sees the chains, but never a private text.

## An example

Build the server, and start it on an empty folder:

    stet build
    DATA=$(mktemp -d) CLERK_NAME=clerk CLERK_PASSWORD='a long password' tmp/main

Then run this in another terminal, with `python3` and `curl` 7.82 or later. It seats a council of
five, of whom three are a majority. Ann writes to Bo, and Bo is stopped from writing on to Cy. He
posts in public instead, and the clerk looks at the chains.

```sh
call() { token=$1 route=$2; shift 2; curl -s "127.0.0.1:8080$route" -H "Authorization: Bearer $token" "$@"; }
show() { call "$@" -w ' -> %{http_code}\n'; }
field() { python3 -c "import json, sys; print(json.load(sys.stdin)['$1'])"; }
log_in() { call - /login --json "{\"name\":\"$1\",\"password\":\"a long password\"}" | field token; }
seat() {
  invitation=$(call "$clerk" /councilors --json "{\"name\":\"$1\"}")
  call - /join --json "{\"code\":\"$(echo "$invitation" | field code)\",\"password\":\"a long password\"}"
  echo "$invitation" | field id
}

clerk=$(log_in clerk)
ann=$(seat ann) bo=$(seat bo) cy=$(seat cy) di=$(seat di) ed=$(seat ed)
hall=$(call "$clerk" /items --json '{"title":"Sale of the village hall"}' | field id)

show "$(log_in ann)" /messages --json "{\"to\":[\"$bo\"],\"items\":[\"$hall\"],\"text\":\"Sell it.\"}"
show "$(log_in bo)" /messages --json "{\"to\":[\"$cy\"],\"items\":[\"$hall\"],\"text\":\"Agreed?\"}"
show "$(log_in bo)" /posts --json "{\"items\":[\"$hall\"],\"text\":\"Agreed?\"}"
show "$clerk" "/items/$hall/chains"
```

It prints each reply and its status on a line. Here `…` stands for ids and other long parts.

```text
{"id":"…"} -> 201
{"error":"chain_limit","message":"Nothing was sent, …","offer":{"method":"POST","path":"/posts",…}} -> 409
{"id":"…","from":{"id":"…","name":"bo"},…,"text":"Agreed?","was_private":null} -> 201
{"chains":[{"councilor":{"id":"…","name":"ann"},"direction":"outward","size":2,"at_limit":false,…}]} -> 200
```

## Chains and limits

Each councilor has two chains on an item. The *outward* one is everyone their views have reached,
and the *inward* one is everyone whose views have reached them. Both include that councilor.

An item's limit is a majority of those who can vote on it, or a lower number that the clerk records.
No message may bring a chain to it, so with a limit of 4, a chain holds at most 3. A sender can make
room by publishing a message that they've already sent, which takes it out of the chains, and a
recipient can ask them to. A decided item has no limit, but the clerk can reopen it. All of its
still-private messages then count, including any that were sent while it was decided.

A councilor who has stepped aside from an item has no vote on it. An invited councilor has a vote
until their invitation *lapses*, which it does if it's unused after a week. Its code then gets 403
`bad_code`, and the seat counts toward no majority until it's invited again, even if it has been
joined before. The service can't tell a vacancy from a councilor who hasn't got round to joining, so
it takes the lower limit. A lapsed seat is still `invited`, and still takes one of the 100 that a
council may have.

NOTES.md has the smaller rules.

## Running it for a council

`CLERK_NAME` and `CLERK_PASSWORD` create the clerk's account at the first start. `HOST` and `PORT`
default to 127.0.0.1:8080, and `DATA` to the folder data/. Put a TLS proxy in front of it that adds
`X-Forwarded-For`, list its names in `HOSTS`, and set `STET_BEHIND_PROXY=https`. Without that last
one, all clients count as one, and anyone can lock a councilor out by guessing at their password.

The data isn't encrypted, so whoever runs the machine can read every message. Don't let that be the
clerk.

`GET /healthz` doesn't show that writes are failing. It gives 200 even while nothing can be saved,
so watch the log for 5xx replies too.

All of the data is kept in memory. A councilor who uses their whole quota can add about 400 MB, and
once three quarters of the memory (`STET_MEMORY`, or the machine's) is in use, every councilor's
writes get 507.

Publishing goes over every private message on that message's undecided items, while other writes
wait. On ten items with 40,000 short messages, that took half a second, and with 3,000 messages to
49 recipients each, 0.8 seconds. It gives up after 30 seconds, or sooner if it has kept another
write waiting for 10, and changes nothing. Reopening does the same for its one item. That took 0.3
seconds with 175,000 short messages, and 3.4 seconds with 30,000 messages to 99 recipients each.

### At an election

The clerk should leave returning councilors seated, and only mark as left those who have gone. A
seat that has been joined before can only be joined again with a second code from a councilor who
has joined. With nobody joined, nobody can second, so a council that's all invited again is shut out
until the clerk seats someone new.

### Replacing the clerk

To replace the clerk, start with a new `CLERK_NAME` and `CLERK_PASSWORD`. After a start with
`CLERK_NAME`, that account is the only clerk, and every other is shut out for good. A start that
shuts out a clerk also makes every unused invitation lapse, so the new clerk has to invite those
councilors again. A start without `CLERK_NAME` changes nothing. If it names a councilor or a former
clerk, or the account can't be made, the server says why, exits with a failure, and changes nothing.

**A mistyped `CLERK_NAME` replaces the clerk for good.** After one start as `clrek`, the name
`clerk` can never be used again.

A new password alone doesn't hand the job over. If a start names the current clerk, and gives a
`CLERK_PASSWORD` other than the one that the account was made with, it fails in the same way, and
says that a new clerk needs a new name. The original still starts the server after the clerk has
changed theirs by `PUT /password`, and doesn't undo that change. So does a missing or empty one.

### Upgrading

**When you upgrade from a build in which invitations didn't lapse, every unused invitation lapses at
once.** Its code stops working and limits may fall, until the clerk invites that councilor again.
Take a backup before that upgrade, since an earlier build may not open the data again.

Earlier builds didn't record a clerk's original password. For a clerk whom one of those made, the
first `CLERK_PASSWORD` that a start gives with their name is taken as the original, unchecked. So
that one start can't notice a new password, which won't log anyone in.

## Routes

| Who | Route | Body, or what it gives |
|-|-|-|
| Anyone | `GET /council` | The roll, and the limit that the clerk recorded. `seconded_by` is whose second code was used at a councilor's latest joining, or null. `lapsed` is true while their invitation has lapsed |
| | `GET /items`, `GET /items/:id` | Each item's limit, decision, and who has stepped aside. `reopened_at` is when it was last reopened, or null |
| | `GET /items/:id/posts` | Public posts, oldest first. A published message is placed by when it was published, and its `was_private` is `{id, to, sent_at, forwarded}`. Any other post's is null |
| | `POST /join` | `{code, password}` accepts an invitation. A seat that has been joined before needs a `second_code` too |
| | `POST /login` | `{name, password}` gives a bearer `token` |
| | `GET /healthz` | 200 while it's serving, even if writes are failing |
| Signed in | `POST /logout`, `PUT /password` | `{old_password, new_password}` for the second |
| Councilor | `POST /messages` | `{to, items, text}`, and to forward a message, its id as `forwards` |
| | `GET /messages`, `GET /messages/:id` | What they've sent and received, newest first. `published_at` is null while it's private. `asked_by` shows its sender everyone who asked, and a recipient only themself |
| | `GET /messages?item=ID&asked=true` | Either filter, or both: those about that item, and their own that are asked for and still private |
| A message's sender | `PUT /messages/:id/published` | Makes it a post on each of its items, for good, and gives the message. A forward gets 409 `quotes_private` until all that it quotes is published |
| A message's recipient | `PUT /messages/:id/asked` | Asks its sender to publish it, and gives the message |
| Councilor | `POST /posts` | `{items, text}` |
| | `POST /councilors/:id/second` | A `second_code` to hand over in person, if that seat has been joined before and is invited again. Any other seat gets 409. It replaces only that councilor's earlier one, so any seconder's latest code serves |
| That councilor, or the clerk | `PUT /items/:id/stepped-aside/:councilor` | |
| Clerk | `POST /councilors` | `{name}` gives a `code` to hand over, good for a week |
| | `POST /councilors/:id/invitation` | A new `code`, as for a forgotten password |
| | `PUT /councilors/:id/left` | |
| | `PUT /council/limit` | `{limit}`, of 2 or more |
| | `POST /items`, `PUT /items/:id/decided` | `{title}` for the first |
| | `DELETE /items/:id/decided` | Reopens the item, and gives it. If it isn't decided, nothing changes |
| | `GET /items/:id/chains` | Each chain's members, largest first. `at_limit` is true if the item is undecided and the chain is at or over its present limit |
| | `GET /items/:id/envelopes` | Who wrote to whom and when, oldest first, with `published_at` |

Councilors and items are named by id. A list of items, posts, messages or envelopes is
`{results, next}`, and takes `?from=NEXT&limit=50`, where the limit is from 1 to 200. A write may be
retried under the same `idempotency-key` header. An error is `{error, message}`. A stopped message
gets 409, with the `item`, and either `stepped_aside` with the `councilor`, who is its sender or a
recipient, or `chain_limit` with an `offer`, which is the request that would post it publicly.

## How sure it is

The brief makes three promises. Each is proved for every route, including any that's added later.

1. **No private message is delivered if it would bring a chain on an undecided item to its limit.**
   So no message completes the spread of one councilor's views to a group that large, or the
   gathering of such a group's views by one councilor. A chain can still come to be at the limit
   without a message, when the limit falls or when an item is reopened after free talk.
2. **A chain only runs forward in time, and counts each councilor once.** An undecided item's chains
   are just who has reached whom in its still-private messages. They only shrink when one of those
   is published or the item is reopened, and they don't change while it stays decided.
3. **Someone who has stepped aside from an item receives no private message about it.** Nor do they
   send one. Only that councilor or the clerk records a stepping aside, and it's never undone.

What these say of the whole history assumes that the data began empty, and that only these routes
have changed it (src/record.stet). Nothing compares the stored chains with the stored messages at a
start. Each new message is also checked against the three as it's saved (src/safeguards/).

### What else is proved

These rules are proved for every route too, and are checked on every change:
- A message only passes between councilors who have joined. Its sender and each recipient get a
  *copy*, and nobody else does. Messages and posts are never changed or removed.
- Only its author makes a post. Only its sender publishes a message, for good, as one post on all of
  its items that quotes only published words. Only a recipient asks for that, while it's private.
- Only the clerk changes the roll (apart from a joining), the recorded limit, titles and decisions.
  A decision stands until a reopening, and `reopened_at` is always the time of the latest.
- Nobody joins on a lapsed invitation, and only a new one gives a seat more time. A seat is only
  joined again once a joined councilor has seconded that invitation, and the roll records who. No
  councilor can cut an invitation short, or replace or remove another's second code.
- The record of a clerk's original password is never changed or removed.

These are proved of the functions that the routes call. `stet prove --list-claims` has them in full.
- An item's limit is exactly a majority of its voters, or the recorded one if that's lower. A chain
  is shown as `at_limit` exactly when its item is undecided and its size is at or over that.
- A well-formed message is accepted exactly when its recipients have joined, its items exist,
  neither they nor its sender have stepped aside from one, and each chain that it's part of stays
  below any limit. Every copy has the text that was sent, and each recipient can open it. A refused
  one saves nothing and gets a true reason, and sending never makes a post.
- A councilor can open a message exactly when they have a copy, it came after their latest
  invitation, and they either sent it or haven't stepped aside from any of its items. There's no
  other way to read a copy, and the clerk can only reset a password by a new invitation.
- A councilor can only forward or publish a message that they can open. A forward keeps the
  original's items, quotes it word for word, and is recorded with just the authors that it quotes.
- A sender may publish any such message that isn't a forward. A forward waits for the very message
  that it forwards, unless an old build didn't record which. The post has it word for word.
- Publishing and reopening leave an undecided item with just the chains that its still-private
  messages make. Any decided item can be reopened, which loses no message or post. An ask changes no
  chain, and a message shows it only to its sender and to whoever asked.
- An invitation's code opens its seat exactly when it hasn't lapsed, and either the seat has never
  been joined or it comes with some councilor's latest second code for that invitation. When a start
  shuts out a clerk, every unused invitation lapses in the same change.
- The clerk's chains and envelopes, and the reply to `GET /messages/:id`, don't depend on the text
  in anyone else's copy or on how much its sender has stored. That covers refusals, but not timing.

A write that these rules accept can still fail, for the quota, a lack of memory or disk, or taking
too long. After a 5xx or no reply, a write may have been saved, so retry it under the same
`idempotency-key`. The proofs trust the library's sign-in and store, and most say nothing of a call
that panics, which saves nothing.

The 100 seats and the storage quota aren't proved, but are checked at run time. So is the order of
ids: each new message or invitation has a later one than all before it. The proofs take that for the
order in time.

### What is only tested

The tests include a plain model of a council of seven, races, crashes and retries, and a run of the
built server at its largest sizes. Only they show the following:
- Each route calls those functions with its caller, its request and the server's clock, and saves or
  shows just what they give. The right requests count as well-formed.
- The rest of each reply is right. That includes lists and their filters, the clerk's view, the
  offer, the roll's `lapsed`, and that anyone can see a reopening and all of a published message.
- No other reply gives away a private text, even to a seat's next holder, or an ask, a second code
  or that someone else was stopped. A refusal doesn't say who is in the chain. No text reaches the
  log, and no stopped one reaches the disk.
- A forward can be published once all that it quotes has been. Publishing or asking again saves
  nothing, and the quota is charged for what a councilor stores.
- Logins work, and a session ends on leaving or a new invitation. An invitation's code works once
  and for a week, and a wrong second code leaves it usable.
- A start accepts the right passwords and leaves only the clerk that it names. A former clerk can't
  get back in, and only a start that shuts one out makes invitations lapse.
- Old data is upgraded as this page and NOTES.md say. Its messages can be published, its forwards
  are matched to their originals, and its decided items can be reopened.

### What isn't covered

The service takes tags on trust, and knows nothing of talk elsewhere, or of text that's copied by
hand under another tag. A councilor can work out who is in a chain from which of their messages are
stopped, even without delivering any. Restoring a backup forgets the chains that have formed since,
though their members don't. A message whose sender has left or been invited again can't be
published, so it counts whenever its item is undecided, and so does any forward that quotes it.

A majority may talk in private while an item is decided, and the clerk may then reopen it. The
clerk's chains then show that talk, but the public only sees that there was a reopening.

A dishonest clerk can take over a seat without help, and then read its new mail and write in its
name. They could use its first invitation themselves, or have a new one seconded by a councilor,
even an invented one, whom the roll would then show as the seconder. Replacing the clerk doesn't
take back a seat that they've already joined, until the new clerk invites that councilor again.
