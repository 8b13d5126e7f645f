# Notes

## Open questions
- **Is a record "reachable from its own site's users" if the only path leaves the site and comes back?** We take the rule to mean by links inside the site, since that is all that a site's collector can see. To rule out every detour, a site would have to know what is garbage before it moves anything, and then it wouldn't need to move it. A record that is reached only by a detour, or through a record that is still on the wire, can move, but only if it's on a loop that last looked to be beyond the horizon of every user. With the defaults, a chain of 20 records that goes back and forth between two sites, and ends in a loop, is enough.
- **Should a long live structure with back links be gathered?** It is, since its far part is a loop beyond the horizon. A live doubly linked list of 10,000 records on 16 sites ships about its own size, with nothing to reclaim, and that includes 595 records from the site whose users hold it. Only a horizon as deep as the list prevents that, and every dead loop then takes that much longer to go.
- **Must the site that a record moves to refer to it directly?** We take "toward" to allow a chain of references, so a record goes straight to the highest site of its loop. Going one referrer at a time would ship the same bytes again and again.
- **May a record still move just after its loop is broken?** We allow it, and rule 7 says for how long. A site can't know of a link that another site has only just removed, so no protocol that sends messages could promise otherwise. But the gap can be long if the records stay live beyond the horizon: where the summoning site has one link of 100,000 ticks, a record has left a million ticks after its loop was broken. Sites could narrow it by sending round word that a loop is off, at the cost of more messages.
- **Should one waiting change hold up the whole script?** It does, so that the lines keep their order. One read from a record on a slow wire can put off an unrelated `unlink`, and so a loop's reported time, by that wire's whole delay. Only `--trace` says so. The other way is to hold back just the lines that depend on the record.
- **Does the cost of labels on deep structures matter?** The spec gives no sizes, and we leave it. Two kinds of input cost much more than their size, because their labels really do keep changing (README.md has figures). Holding labels back for longer would save work, but would report loops later and move more records twice. That already shows on a ring that runs down through 1,000 sites, which takes 7.5 million ticks to go, against 25,000 for one that runs up.

## Rules that must always hold
1. No record that a user can reach is ever reclaimed.
2. A record that its own site's users reach never migrates.
3. Every live link keeps working during a move: a read always finds its record.
4. A record only moves to a higher-ranked site, so it can't bounce forever.
5. A forwarding note stays until nothing in flight can need it, and then it goes.
6. Every dead loop disappears in the end, and is reported once.
7. Few bytes are shipped: a record that isn't on a loop stays where it is. A link that's been removed may count toward a loop until the archive next comes to rest, with nothing on the wire and no collection to come.

## Other rules
- Links between sites lose nothing and keep their order, even when a delay is shortened. Sites don't crash.
- Sites collect at multiples of the period, before anything else that happens at that time. So a change or a packet at time 100 is first seen by the collection at 110.
- The script runs in order of time, and lines with the same time run in the order they were read, with no collection between them. So link a new record at the time that it's created, or it's garbage.
- A `link`, an `unlink` or a `record` takes effect at once and costs no message. Only a `read` crosses the network.
- If a change needs a record that's on the wire, the script waits for it to arrive. So do the other lines with the same time, and all later ones. A `read` doesn't wait for its target.
- The script may name garbage that hasn't been reclaimed yet, and a link can bring it back to life. Naming a record that's gone, or a link that doesn't exist, ends the run as a mistake.
- A note is dropped at its site's first collection after the last holder has released it. If that site's own records or users still link to the record, they keep an ordinary reference to it.
- A link that's made twice has to be removed twice.
- Loops that share a record are reported as one. A loop inside one site is reported too. "From 3 sites" counts the sites where its records were created.
- A live loop that's wholly beyond the horizon may be gathered like a dead one, even if it's part of a larger loop that users are near. It then stays there.
- A found loop waits one crossing for each that its probe made, plus the patience, so that its records leave together. A crossing is taken to be the period plus the summoning site's slowest link, whether or not the loop uses that link. The highest site of all needs no patience.
- Removing a link from a record that's waiting to leave calls off its move, and those of the waiting records at its site that lead to it, unless they still lead on round the loop. Records at other sites may go all the same.
- The overhead counts 5 to 25 bytes for each message (src/message.stet), including a moved record's links.
- Times, delays and sizes are whole numbers from 0 to 2^63 - 1.
