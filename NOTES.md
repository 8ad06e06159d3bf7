# Notes

## Open questions for the owner
1. **Does a chain branch?** We say yes. Counting only a single line of messages would let one
   councilor write to a majority one at a time, or hear from a majority one at a time. So each
   councilor has two chains on an item: *outward*, everyone their views have reached, and *inward*,
   everyone whose views have reached them. Both include that councilor, and both are limited.
2. **What is the council's limit?** SPEC.md gives no number. On each item it's a majority of the
   sitting councilors who haven't stepped aside from it, since that many could decide it. The clerk
   can record a lower limit for the whole council. A higher one has no effect.
3. **Is a chain stopped at the limit, or over it?** SPEC.md says both. We stop the message that would
   reach it, so with a limit of 4, a chain holds at most 3.
4. **May someone who has stepped aside still write about the item?** SPEC.md only stops them
   receiving. So they may send and post, and they count in chains like anyone else.

## What must always hold
1. No private message is delivered if it would bring a chain on an undecided item to the limit.
2. A chain only runs forward in time, and counts each councilor once.
3. Forwarding doesn't get around the limit: a forward counts on the original's items, with its authors.
4. Someone who has stepped aside from an item receives no private message about it.
5. Only its sender and its recipients can read a private message. The clerk can't.
6. A stopped message reaches nobody, and nothing becomes public unless its author posts it.
7. A message that was accepted isn't lost, and a chain never forgets it.
