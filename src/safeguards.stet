// The rules that every change has to pass before it's saved, whichever route made it. Routes give
// their own refusals first, so most only stop a route that has a bug.
//
// Each part has one subject. It begins with a `check_` function that names its rules, and which
// `State.rules` calls.
part safeguards/clerk, safeguards/agenda, safeguards/roll, safeguards/invitations
part safeguards/messages, safeguards/chains, safeguards/posts, safeguards/storage

import server/saved_state { Tx }
import ./access
import ./chains { Reach }
import ./invitations
import ./mail { Envelope }
import ./quotations
import ./roll { max_seats }
import ./seats
import ./state { clerk_role, State }
import ./voting

fn is_clerk(tx: Tx) -> Bool { tx.role >= clerk_role }
