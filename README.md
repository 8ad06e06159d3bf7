# Keeping Council Business Public

An HTTP messaging service for a parish council. Councilors tag each private message with the agenda
items that it's about. The service follows whose views have reached whom, in time order and through
forwards. It stops a message that would bring a chain to the council's limit, and offers to post it
publicly instead. The clerk sees the chains, and never the text.

Each councilor has two chains on an item: everyone their views have reached, and everyone whose
views have reached them. The limit is a majority of those who can vote on the item, or a lower
number that the clerk records. NOTES.md has the open questions and the smaller rules.

## Running it

    stet build
    CLERK_NAME=clerk CLERK_PASSWORD='a long password' tmp/main

Those two settings create the clerk's account at the first start. `HOST` and `PORT` default to
127.0.0.1:8080, and `DATA` to the folder data/. Put a TLS proxy in front of it, and list its names
in `HOSTS`. The data isn't encrypted, so whoever runs the machine can read every message. Don't let
that be the clerk.

With `curl` and `python3`, this seats a council of five, and stops a relay at its third councilor:

```sh
call() { curl -s "127.0.0.1:8080$2" -H "Authorization: Bearer $1" ${3:+--json "$3"}; }
field() { python3 -c "import json, sys; print(json.load(sys.stdin)['$1'])"; }
log_in() { call - /login "{\"name\":\"$1\",\"password\":\"a long password\"}" | field token; }
seat() {
  invitation=$(call "$clerk" /councilors "{\"name\":\"$1\"}")
  call - /join "{\"code\":\"$(echo "$invitation" | field code)\",\"password\":\"a long password\"}"
  echo "$invitation" | field id
}

clerk=$(log_in clerk)
ann=$(seat ann) bo=$(seat bo) cy=$(seat cy) di=$(seat di) ed=$(seat ed)
hall=$(call "$clerk" /items '{"title":"Sale of the village hall"}' | field id)

call "$(log_in ann)" /messages "{\"to\":[\"$bo\"],\"items\":[\"$hall\"],\"text\":\"Sell it.\"}"  # 201
call "$(log_in bo)" /messages "{\"to\":[\"$cy\"],\"items\":[\"$hall\"],\"text\":\"Agreed?\"}"    # 409
call "$(log_in bo)" /posts "{\"items\":[\"$hall\"],\"text\":\"Agreed?\"}"
call "$clerk" "/items/$hall/chains"
```

## Routes

| Who | Route | Body, or what it gives |
|-|-|-|
| Anyone | `GET /council` | The roll, and the limit that the clerk recorded |
| | `GET /items`, `GET /items/:id` | Each item's limit, decision, and who has stepped aside |
| | `GET /items/:id/posts` | Public posts, oldest first |
| | `POST /join` | `{code, password}` accepts an invitation |
| | `POST /login` | `{name, password}` gives a bearer `token` |
| | `GET /healthz` | 200 while it's serving |
| Signed in | `POST /logout`, `PUT /password` | `{old_password, new_password}` for the second |
| Councilor | `POST /messages` | `{to, items, text}`, and to forward a message, its id as `forwards` |
| | `GET /messages`, `GET /messages/:id` | What they've sent and received, newest first |
| | `POST /posts` | `{items, text}` |
| That councilor, or the clerk | `PUT /items/:id/stepped-aside/:councilor` | |
| Clerk | `POST /councilors` | `{name}` gives a `code` to hand over, good for a week |
| | `POST /councilors/:id/invitation` | A new `code`, as for a forgotten password |
| | `PUT /councilors/:id/left` | |
| | `PUT /council/limit` | `{limit}`, of 2 or more |
| | `POST /items`, `PUT /items/:id/decided` | `{title}` for the first |
| | `GET /items/:id/chains` | Each chain's members, largest first |
| | `GET /items/:id/envelopes` | Who wrote to whom and when, oldest first |

Councilors and items are named by id. A list of items, posts, messages or envelopes is
`{results, next}`, and takes `?from=NEXT&limit=50`. A write may be retried under the same
`idempotency-key` header. An error is `{error, message}`. A stopped message gets 409, with the
`item`, and either `stepped_aside` with the `councilor`, or `chain_limit` with an `offer`, which is
the request that would post it publicly.

## How sure it is

**Proved:**
- Delivery accepts a message exactly when its recipients have joined, its items exist, no recipient
  has stepped aside from one, and every chain that it's part of stays below the limit on each
  undecided one. Otherwise it changes nothing.
- A delivered message is added to the chains of each of its undecided items. Adding messages in this
  way gives just who has reached whom forward in time, with each councilor counted once, and takes
  in every relay.
- No such message completes the spread of one councilor's views to a group as large as the limit, or
  the gathering of such a group's views by one councilor.
- The limit is never above a majority of an item's voters, or above the one that the clerk recorded.
  Finding who holds a seat is only tested.
- A forward has all of the original's items, and its envelope names every author that it quotes.
- A mailbox can only be opened for its signed-in owner, and a recipient can't open a message about an
  item that they've stepped aside from. This trusts the library's sign-in and store.

**Checked on every change** (src/safeguards.stet), so that a route with a bug saves nothing: the
limit, stepping aside, that copies go only to a message's parties, that chains never forget, that
only the clerk changes the roll, the limit, titles and decisions, and that only its author makes a
post.

**Only tested:** the routes and what their replies show, including the clerk's view, the offer and
that neither leaks text; invitations and leaving; and races, crashes and retries. The tests include
a plain model of the whole service, and a run of the built server at its largest sizes.

**Not covered:** the service takes tags on trust, and knows nothing of talk elsewhere, or of text
that's copied by hand under another tag.
