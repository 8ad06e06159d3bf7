# Notes

## What must always hold
1. No private message is delivered if it would bring a chain of still-private messages on an undecided item to the limit.
2. A chain only runs forward in time, and counts each councilor once.
3. Forwarding doesn't get around the limit: a forward counts on the original's items, with its authors.
4. Someone who has stepped aside from an item neither sends nor receives a private message about it.
5. Only its sender and its recipients can read a private message. The clerk can't, short of the limit that README.md gives.
6. A stopped message reaches nobody, and nothing becomes public unless its author posts or publishes it.
7. A message that was accepted isn't lost: every recipient gets a copy, with the text that was sent.
8. An undecided item's chains are just what its still-private messages make them, in the order that they were sent. That includes any sent while it was decided. A decided item's stay as they were until it's reopened.
9. Only that councilor or the clerk records a stepping aside.
10. Nobody gets into a seat that has been joined before with only what the clerk is given, or only what its seconder is given.
11. Only the current clerk has a clerk's powers.
12. A private message's words become public only when its own author publishes them, also where they're quoted in a forward.
13. A message stops counting in a chain only once anyone can read all of it, and who it went to, on every one of its items.
14. Only a message's sender, and whoever asked, sees an ask to publish it.
15. Only the clerk reopens an item, and anyone can see that it has been reopened.
16. Reopening loses no message or post, and undoes no stepping aside.
17. A lapsed invitation raises no limit and opens no seat.
18. No code that a former clerk was given opens a seat.
19. No councilor can spoil another's second code.

## Other rules
- Chains branch both ways. Each councilor has two on an item: *outward*, everyone their views have reached, and *inward*, everyone whose views have reached them. Both include that councilor, and both are limited.
- An item's limit is a majority of the sitting councilors who haven't stepped aside from it, and an invited seat counts as sitting until its invitation lapses. A limit that the clerk records only applies if it's lower. Absences and the chair's casting vote aren't allowed for.
- A message that would reach the limit is stopped, so with a limit of 4, a chain holds at most 3.
- A councilor may work out who is in a chain from which of their messages are stopped, even without delivering any.
- A message needs at least one item. It goes to all of its recipients or to none.
- Recipients of one message don't hear each other's views. They only hear those that it carries.
- A message carries the views of everyone who had reached its sender on that item, read or not.
- If a forward adds an item, the quoted authors count on that item from then on. Earlier messages aren't retagged, so whoever had only reached those authors doesn't.
- If a limit falls to a chain's size, that chain can't be continued, even among its own members. Other chains go on.
- A stopped message isn't kept, and the clerk isn't told of it. Its sender isn't told who is in the chain. The operator's log shows that they got a 409.
- The offer to post has the sender's own text, and never what they were forwarding. Posts count in no chain.
- A forward that's still private counts with every author that it quotes, even one whose message is now public.
- A sender may publish after a decision or after stepping aside. Once a new invitation has closed a message to its sender, neither it nor a forward that quotes it can ever be published.
- A published message's post has an id of its own. `was_private.id` is the message's.
- A forward from before there was publishing doesn't record which message it forwards. It counts as forwarding any that its sender had and that would have made just that forward: with the same author, time, text and quotes, and on no other item.
- An ask counts in no chain, and the sender's standing or stepping aside doesn't prevent it. It can't be withdrawn, and stays in `asked_by` once the message is published.
- An empty `item=` is an unknown item, and an empty `asked=` gets 400.
- Publishing and asking ignore an idempotency key, since repeating them changes nothing.
- While an item is decided, it has no limit and its chains stay as they were. The clerk still sees new envelopes.
- A reopening isn't refused for a chain that's then at or over the limit. That chain can't be continued, just as when a limit falls, until publishing makes room.
- Only the latest reopening's time is kept, and that of the decision that it took back isn't.
- Deciding or reopening again under the same idempotency key gives the first reply and changes nothing, even if the item has been reopened or decided since.
- Stepping aside lasts past a decision and a reopening, and also closes the messages already received about that item. What that councilor sent stays open to them, with whatever it quotes.
- Someone who has stepped aside may still post on the item. Their earlier messages stay in its chains, and others may still forward them.
- If a sender has stepped aside from any of a message's items, including those that a forward brings, the 409 names the sender, even if a recipient has stepped aside too. The 400 for a recipient who hasn't joined, and the 404 for forwarding a closed message, come before that.
- A stepping aside and a publishing can't be undone. Messages and posts can't be edited or deleted.
- A councilor who is invited has a vote until that lapses, but can't be written to until they join. One who has left has neither, and still counts in the chains that they were in.
- The clerk isn't a councilor, and can't send, receive, post or second.
- A former clerk's sessions get 401, their login gets 403, and their name can't be used again.
- A clerk's original `CLERK_PASSWORD` is the only one that starts the server under their name, so the one that they've since changed to doesn't. Without `CLERK_NAME`, it's ignored.
- For an earlier build's clerk, the first `CLERK_PASSWORD` is taken however short or common it is. One with a control character, or of over 4,096 bytes, fails the start and isn't taken.
- An empty `CLERK_NAME` counts as none. Data that an earlier build left with several clerks keeps them all until a start names one. Every unused invitation then lapses, even that clerk's own.
- A start settles who the clerk is before it listens. So one that then can't use its port has still replaced the clerk, and the invitations have lapsed.
- A new invitation at once ends that councilor's sessions, and closes all of their earlier messages for good. It doesn't change their chains.
- A second code serves one invitation, and ends when that's used, lapses or is replaced, or the seat is marked as left. A later seconding by the same councilor replaces it. It doesn't end if its seconder leaves or is invited again.
- A lapsed seat can be seconded, but that second code opens nothing.
- An invitation lapses exactly a week after it was made. If the server's clock is then set back into that week, it's good again, and its seat counts again. One that lapsed at a start or at the upgrade stays lapsed, whatever the clock says.
- With a password that's too weak, a code that lapsed at a start or at the upgrade gets 400 `bad_password` before its 403, until its week is up.
- A missing or wrong second code changes nothing, so `POST /join` has no limit on tries. A seat that has never been joined ignores one.
- `seconded_by` only changes at a joining, so it stays while that councilor is invited again or has left.
- In data from before there were second codes, every seat counts as having been joined, unless it was still invited on its first invitation.
- An idempotency key lasts a day, and each account may use 10,000 in that time. Past that, a new one gets 429. A new invitation forgets that councilor's keys.
- Sizes: 100 seats, 500 bytes in a title, 8,000 bytes in a text, 10 items on a message or post, and 20 earlier messages in a forward.
- Each councilor may store 200 MB for life, counting every copy of what they send. A post counts twice, for its stored reply. Publishing counts as one more copy. Past that, their messages, posts and publishing get 409. An ask is free, since there's at most one for each copy that its sender paid for.
