# Notes

## What must always hold
1. No private message is delivered if it would bring a chain of still-private messages on an undecided item to the limit.
2. An undecided item's chains are just what its still-private messages make them, including any sent while it was decided. They only run forward in time, and count each councilor once. A decided item's stay as they were until it's reopened.
3. Forwarding doesn't get around the limit: a forward counts on the original's items, with its authors.
4. A message stops counting in a chain only once anyone can read all of it, and who it went to, on every one of its items.
5. Someone who has stepped aside from an item neither sends nor receives a private message about it. Only that councilor or the clerk records that, and nothing undoes it, not even a reopening.
6. Only its sender and its recipients can read a private message, and a stopped one reaches nobody. The clerk can't read one, short of the limit that README.md gives.
7. Nobody's words become public unless they post or publish them, also where they're quoted in a forward.
8. No accepted message or post is lost or changed, not even by a reopening. Every recipient gets a copy, with the text that was sent.
9. Only a message's sender, and whoever asked, sees an ask to publish it.
10. Only the current clerk has a clerk's powers, and no code that a former clerk was given opens a seat.
11. Only the clerk reopens an item, and anyone can see that it has been reopened.
12. Nobody gets into a seat that has been joined before with only what the clerk is given, or only what its seconder is given. No councilor can spoil another's second code.
13. A lapsed invitation raises no limit and opens no seat.

## Other rules
These are the ones that neither SPEC.md nor README.md gives.

### Messages and chains
- A message needs at least one item. It goes to all of its recipients or to none.
- A message carries the views of everyone who had reached its sender on that item, read or not. Its recipients hear only those, and not each other's.
- If a forward adds an item, the quoted authors count on that item from then on. Earlier messages aren't retagged, so whoever had only reached those authors doesn't.
- An item's limit doesn't allow for absences or the chair's casting vote.
- A chain that's at or over the limit, after a fall in the limit or a reopening, can't be continued, even among its own members, until there's room. Other chains go on, and no reopening is refused for it.
- A stopped message isn't kept, and the clerk isn't told of it. The operator's log shows that its sender got a 409.
- The offer to post has the sender's own text, and never what they were forwarding. Posts count in no chain.

### Publishing and asking
- A forward that's still private counts with every author that it quotes, even one whose message is now public.
- A sender may publish after a decision or after stepping aside.
- A published message's post has an id of its own. `was_private.id` is the message's.
- An ask doesn't depend on the sender's standing or stepping aside. It can't be withdrawn, and stays in `asked_by` once the message is published.
- In `GET /messages`, an empty `item=` is an unknown item, and an empty `asked=` gets 400.

### Decisions and stepping aside
- While an item is decided, the clerk still sees its new envelopes.
- A reopening doesn't keep the time of the decision that it took back.
- Stepping aside also closes the messages already received about that item. What that councilor sent stays open to them, with whatever it quotes. It stays in the chains, and others may forward it. They may still post on the item.
- If a sender has stepped aside from any of a message's items, including those that a forward brings, the 409 names the sender, even if a recipient has stepped aside too. The 400 for a recipient who hasn't joined, and the 404 for forwarding a closed message, come before that.

### Seats and invitations
- A councilor who has left has no vote and can't be written to, but still counts in the chains that they were in.
- A new invitation at once ends that councilor's sessions, and closes all of their earlier messages for good. They stay in their chains.
- A second code serves one invitation, and ends when that's used, lapses or is replaced, or the seat is marked as left. It doesn't end if its seconder leaves or is invited again.
- A lapsed seat can be seconded, but that second code opens nothing.
- `POST /join` has no limit on tries. A seat that has never been joined ignores a second code.
- `seconded_by` stays while that councilor is invited again or has left.
- An invitation lapses exactly a week after it was made. If the server's clock is then set back into that week, it's good again, and its seat counts again. One that lapsed at a start or at the upgrade stays lapsed, whatever the clock says.
- With a password that's too weak, a code that lapsed at a start or at the upgrade gets 400 `bad_password` before its 403, until its week is up.

### The clerk
- The clerk isn't a councilor, and can't send, receive, post or second.
- A former clerk's sessions get 401, and their login gets 403.
- The password that a clerk has changed to doesn't start the server under their name.
- An empty `CLERK_NAME` counts as none.
- A start settles who the clerk is before it listens. So one that then can't use its port has still replaced the clerk, and the invitations have lapsed.

### Data from earlier builds
- A forward from before there was publishing doesn't record which message it forwards. It counts as forwarding any that its sender had and that would have made just that forward: with the same author, time, text and quotes, and on no other item.
- In data from before there were second codes, every seat counts as having been joined, unless it was still invited on its first invitation.
- For an earlier build's clerk, the first `CLERK_PASSWORD` is taken however short or common it is. One with a control character, or of over 4,096 bytes, fails the start and isn't taken.
- Data that an earlier build left with several clerks keeps them all until a start names one. Every unused invitation then lapses, even that clerk's own.

### Retries and sizes
- An idempotency key lasts a day, and each account may use 10,000 in that time. Past that, a new one gets 429. A new invitation forgets that councilor's keys.
- Another request under a key that its sender has used gets 409 `key_reused`. A stopped message doesn't use up its key.
- Publishing and asking ignore a key, since repeating them changes nothing.
- Deciding or reopening again under the same key gives the first reply and changes nothing, even if the item has been reopened or decided since.
- There may be 500 bytes in a title, 8,000 bytes in a text, 10 items on a message or post, and 20 earlier messages in a forward.
- Each councilor may store 200 MB for life, counting every copy of what they send. A post counts twice, for its stored reply. Publishing counts as one more copy. Past that, their messages, posts and publishing get 409. An ask is free, since there's at most one for each copy that its sender paid for.
