# Reviews

Gaps 7, 11, 13 and 14 below have since been mended. For gap 5 the clerk now sees `at_limit`, and the
owner has answered the question in gap 1: such talk does count.

## 2027-01-09, of 2e19fca: no bug found

Tried on the built server:
- 42,000 random steps on 60 councils of 3 to 12, against a separately written model: sending,
  forwarding, publishing, asking, deciding, reopening, stepping aside, leaving, rejoining and
  restarts. Refusals, limits, chains, envelopes, posts and paged mailboxes all agreed.
- Odd names, texts, ids, cursors and limits; strangers; stale codes; repeats under one key; and a
  request whose body arrived after its seat had changed hands.
- Ten callers at once sending, publishing, deciding and reopening; five joining with one code; and
  eight kills while busy, which lost none of 9,696 accepted messages.
- A data file cut short and a second server on one folder (both refuse to start), a linked folder,
  and data written by the real builds from before second codes, publishing and reopening.
- 100 seats with full chains, pages of the largest forwards, and a whole quota of short messages
  (199,565, on ten items). Publishing then took up to 1.8 s, while other writes waited.

Not tried: a change of clock, an invitation's expiry, and the 30 s limit on publishing and reopening.

### For the owner to decide
These are gaps that README.md or NOTES.md names, or that a claim leaves. Each was seen, and could
hurt someone. The council is Ann, Bo, Cy, Di and Ed, so the limit is 3, unless it says otherwise.

1. **A reopened item can be shut to private talk until it's decided again** (NOTES.md's open
   question). The hall is decided, Ann sends the other four "Thanks, all.", and it's reopened. All 20
   one-to-one messages on it get 409 `chain_limit`. If Ann then needs a new invitation, nobody can
   publish that message. Should talk after a decision count?
2. **The clerk can lift the limit for a while.** In that same case, the public sees only
   `reopened_at`, and neither how long the item was decided nor that a majority was written to.
3. **A forgotten password costs a councilor all of their mail.** After a new invitation, Ann's
   mailbox is empty, and publishing her own message gets 404, though it still counts in the chains.
4. **A mistaken stepping aside is for good.** If the clerk records it for the wrong councilor, they
   lose their received mail and all private talk on that item. Unlike a decision, it has no `DELETE`.
5. **A majority can end up in one chain when the limit falls.** Ann writes to Bo, and then Di and Ed
   step aside. Ann and Bo are now two of the three voters. Only the clerk can see that, by comparing
   the item's chains with its limit.
6. **One councilor can fill a small server.** With `STET_MEMORY=256M`, Ann's 9,800 longest messages,
   well within her quota, gave 507 to Cy's message and public post.
7. **A former clerk can still take a seat** with an unused code that they kept: `POST /join` gave 204
   after they'd been shut out. Nothing tells the new clerk whose invitations are outstanding.
8. **Restoring a backup forgets chains.** Bo's relay of Ann's view to Cy got 409, and then 201 after
   restoring a copy from before Ann wrote.
9. **Someone who has stepped aside can still read what their own forwards quote.** Ann's message gives
   Bo 404, but his earlier forward of it still shows her words.
10. **Without `STET_BEHIND_PROXY`, a stranger can lock a councilor out.** While eight callers guessed
    at Ann's password, her right one got 429. README.md tells the operator to set it.

The owner's ticket in 7c237c5 has already accepted these, and they're still so:
- The clerk can read a councilor's new mail with nobody's help, by inventing a councilor to second a
  new invitation. The roll shows the invented seconder.
- One unused invitation raises the limit to 4, so Ann can write to Bo and Cy together.
- On seven seats, Ann writes to Bo on the hall, Bo writes to Cy on the pond, and Cy forwards that to
  Di on the hall. It gets 201, though the four are at the limit, since forwards retag nothing.
- Ann's 409 for writing to Di, and 201 for writing to Bo, tell her that Di is in a chain.
- A councilor who has used up their quota can't publish to make room for others.

## 2027-01-09, of 0df2838: no bug found

This looked where the review above didn't. Tried on the built server:
- The server's clock set back by 30 s to 57 years, and 50 years fast and then put right, both while
  running and across stops and kills. Chains, the order of mail and posts, and closed mail all held.
  The times that are shown follow the clock.
- Invitations and idempotency keys two minutes either side of their expiry, and sessions a day either
  side of theirs. An expired code works again if the clock goes back into its week.
- 240 races of a login, a joining or a change of password against a new invitation or a leaving. No
  old session or password got in afterward. Eight callers racing for the 100th seat seated one.
- Writes that the disk refused and later took, a restart and a new clerk with memory full, copies
  taken while busy, and data files removed or replaced while in use.
- Going back to the real builds from before second codes, publishing and reopening. Each either
  refused the data or left it whole. The first does open data in which only sessions have changed,
  though README.md says that it won't.
- Odd clerks' names, e-mail addresses as names, repeated JSON fields, one key on several routes,
  someone else's cursor, README.md's example, and its proxy settings under a password guesser.
- A mailbox of 380,000 messages, filtered or all closed (under 0.5 s), the longest forward in control
  characters to 99 recipients, and publishing up to and past its time limit.

### For the owner to decide
Each of these was seen, and is in addition to those above. The council is the same five.

11. **A new `CLERK_PASSWORD` under the same `CLERK_NAME` is ignored without a word.** An operator who
    hands the account `clerk` to a successor that way sees a normal start. The new password gets 401,
    and the former clerk can still log in with the old one, and decide an item.
12. **A typo in `CLERK_NAME` shuts the clerk out for good.** After one start as `clrek`, a start as
    `clerk` fails, so the clerk needs a new name.
13. **One councilor can keep another out of their seat, unseen.** Bo is invited again and Ann seconds
    him. Each time, Cy seconds him too and keeps the code, so Bo's joining gets 403. Neither the
    refusal nor the roll names Cy, and Bo's seat still counts toward the limit.
14. **An expired invitation goes on raising the limit.** 400 days after Fay was invited, her code got
    403, but the limit was still 4, and Ann's message to Bo and Cy together got 201. The roll doesn't
    show that it has expired.
15. **A council that's all invited again can't rejoin.** The clerk marks all five as left, as at an
    election, and invites them again. Nobody can second, so all five get 403 until the clerk seats
    someone new.
16. **Publishing has about 10 s when anyone else writes, and not README.md's 30.** With 100 seats and
    12,000 messages to 99 recipients each, on ten items that were then reopened, it took 20 s alone
    and got 200. When one other message arrived meanwhile, that waited 10 s, and the publishing got
    503 after 21 s, as did its retry. Nothing was lost. With 4,000 such messages it took 6 s, so no
    parish council should meet this.
17. **`GET /healthz` gives 200 while nothing can be saved.** With the data's file replaced under the
    running server, it still gave 200 after four messages in a row had got 503.
