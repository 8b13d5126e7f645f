# Notes

## Open questions
- **Is a record "reachable from its own site's users" if the only path leaves the site and comes back?** We take the rule to mean by links inside the site, since that is all that a site's collector can see. To rule out every detour, a site would have to know what is garbage before it moves anything, and then it wouldn't need to move it. A record that is reached only by a detour can move, but only if it's on a loop that is beyond the horizon of every user.
- **Must the site that a record moves to refer to it directly?** We take "toward" to allow a chain of references, so a record goes straight to the highest site of its loop. Going one referrer at a time would ship the same bytes again and again.

## Rules that must always hold
1. No record that a user can reach is ever reclaimed.
2. A record that its own site's users reach never migrates.
3. Every live link keeps working during a move: a read always finds its record.
4. A record only moves to a higher-ranked site, so it can't bounce forever.
5. A forwarding note stays until nothing in flight can need it, and then it goes.
6. Every dead loop disappears in the end, and is reported once.
7. Few bytes are shipped: a record that isn't on a loop stays where it is.
