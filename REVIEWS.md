# Reviews

## 2027-01-09, of 2e19fca: no bug found

Tried on the built server:
- 42,000 random steps on 60 councils of 3 to 12, against a separately written model: sending,
  forwarding, publishing, asking, deciding, reopening, stepping aside, leaving, rejoining and
  restarts. Refusals, limits, chains, envelopes, posts and paged mailboxes all agreed.
- Odd names, texts, ids, cursors and limits; strangers; stale codes; repeats under one key; and a
  request whose body arrived after its seat had changed hands.
- Ten callers at once sending, publishing, deciding and reopening; five joining with one code; and
  eight kills while busy, which lost none of 9,696 accepted messages.
- A data file cut short and a second server on one folder (both refuse to start), a linked folder,
  and data written by the real builds from before second codes, publishing and reopening.
- 100 seats with full chains, pages of the largest forwards, and a whole quota of short messages
  (199,565, on ten items). Publishing then took up to 1.8 s, while other writes waited.

Not tried: a change of clock, an invitation's expiry, and the 30 s limit on publishing and reopening.

### For the owner to decide
These are gaps that README.md or NOTES.md names, or that a claim leaves. Each was seen, and could
hurt someone. The council is Ann, Bo, Cy, Di and Ed, so the limit is 3, unless it says otherwise.

1. **A reopened item can be shut to private talk until it's decided again** (NOTES.md's open
   question). The hall is decided, Ann sends the other four "Thanks, all.", and it's reopened. All 20
   one-to-one messages on it get 409 `chain_limit`. If Ann then needs a new invitation, nobody can
   publish that message. Should talk after a decision count?
2. **The clerk can lift the limit for a while.** In that same case, the public sees only
   `reopened_at`, and neither how long the item was decided nor that a majority was written to.
3. **A forgotten password costs a councilor all of their mail.** After a new invitation, Ann's
   mailbox is empty, and publishing her own message gets 404, though it still counts in the chains.
4. **A mistaken stepping aside is for good.** If the clerk records it for the wrong councilor, they
   lose their received mail and all private talk on that item. Unlike a decision, it has no `DELETE`.
5. **A majority can end up in one chain when the limit falls.** Ann writes to Bo, and then Di and Ed
   step aside. Ann and Bo are now two of the three voters. Only the clerk can see that, by comparing
   the item's chains with its limit.
6. **One councilor can fill a small server.** With `STET_MEMORY=256M`, Ann's 9,800 longest messages,
   well within her quota, gave 507 to Cy's message and public post.
7. **A former clerk can still take a seat** with an unused code that they kept: `POST /join` gave 204
   after they'd been shut out. Nothing tells the new clerk whose invitations are outstanding.
8. **Restoring a backup forgets chains.** Bo's relay of Ann's view to Cy got 409, and then 201 after
   restoring a copy from before Ann wrote.
9. **Someone who has stepped aside can still read what their own forwards quote.** Ann's message gives
   Bo 404, but his earlier forward of it still shows her words.
10. **Without `STET_BEHIND_PROXY`, a stranger can lock a councilor out.** While eight callers guessed
    at Ann's password, her right one got 429. README.md tells the operator to set it.

The owner's ticket in 7c237c5 has already accepted these, and they're still so:
- The clerk can read a councilor's new mail with nobody's help, by inventing a councilor to second a
  new invitation. The roll shows the invented seconder.
- One unused invitation raises the limit to 4, so Ann can write to Bo and Cy together.
- On seven seats, Ann writes to Bo on the hall, Bo writes to Cy on the pond, and Cy forwards that to
  Di on the hall. It gets 201, though the four are at the limit, since forwards retag nothing.
- Ann's 409 for writing to Di, and 201 for writing to Bo, tell her that Di is in a chain.
- A councilor who has used up their quota can't publish to make room for others.
