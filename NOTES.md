# Notes

## Rules that must always hold
1. No record that a user can reach is ever reclaimed.
2. A record that its own site's users reach, by links inside that site, never migrates.
3. Every live link keeps working during a move: a read always finds its record, or that record's contents on the way.
4. A record only moves to a higher-ranked site, so it can't bounce forever.
5. A forwarding note stays until nothing in flight can need it, and then it goes.
6. Every dead loop disappears in the end, and is reported once.
7. Few bytes are shipped: a record that isn't on a loop stays where it is, and waiting for an answer adds no move of its own. A link that's been removed may count toward a loop until the archive next comes to rest, with nothing on the wire and no collection to come.
8. A loop's time depends only on the links among the sites that have held its records, or have held records or users that led to it, unless a `link`, an `unlink` or a `rewrite` holds up the script. Changing the delay of a link that nothing ever crosses changes nothing that herd prints.
9. Every read is served exactly once, by a site that has the contents at that moment. It never gets contents that a rewrite has replaced, unless it was already waiting for them at a site that the record had left.
10. A read never makes another line of the script late, and no line is late without the summary saying so. A read that waits for contents has been made, so that wait doesn't make it late.
11. A record's contents are in exactly one place, a site or a wire, until the record is reclaimed and no read needs them. Then they go. Those that a rewrite has replaced stay in one place too, until the requests already made for them are met, and then they go.
12. Records move, notes go, loops disappear and the script's lines are made at the same times with `--carry` as without, and no more bytes are shipped.
13. Links keep their order. So just after a delay is shortened, a packet that was sent while the link was slow keeps back all that follow it, even unrelated ones. That may be the news that a loop is broken, and then a record moves that would have stayed. This is an exception to rules 8 and 12, to a read making no line late (rule 10), and with `--carry` to a rewrite changing no time (rule 14). It covers moves and bytes as well as times, though a link that nothing crosses still changes nothing.
14. A rewrite never alters the count of bytes that were shipped before it. Unless it holds up the script, it changes no time at which a record moves or a loop disappears.
15. A record with no links, which at most its own site's users hold, changes nothing that happens to the others, wherever it's declared.

## Other rules

### Time and the script
- Times, delays, sizes and the BYTES of `--carry` are whole numbers from 0 to 2^63 - 1.
- Everything that sites send goes by the same links, which lose nothing. Sites don't crash.
- Sites collect at multiples of the period, before anything else that happens at that time. So a change or a packet at time 100 is first seen by the collection at 110.
- The script runs in order of time, and lines with the same time run in the order they were read, with no collection between them. So link a new record at the time that it's created, or it's garbage.
- A `link`, an `unlink`, a `record` or a `rewrite` takes effect at once and costs no message. Only a `read` crosses the network, and only a `read` waits for contents.
- A line waits for a record on the wire if that's its FROM, the target of a `link` or the record of a `rewrite`. A `read` is then made as soon as its FROM arrives, in script order and before any later line, and only then is a missing link a mistake. Any other line holds up all those with its own time or a later one, reads included. Lines with one time wait until all their records are off the wire at once, which may take longer than any link does.
- The script may name garbage that hasn't been reclaimed yet, and a link can bring it back to life, though a rewrite can't. Naming a record that's gone, or a link that doesn't exist, ends the run as a mistake.
- A link that's made twice has to be removed twice.

### Loops and moves
- Loops that share a record are reported as one. A loop inside one site is reported too. "From 3 sites" counts the sites where its records were created.
- A record goes straight to the highest site of its loop, whether or not that site refers to it directly.
- A live record may move like any other suspect, if its own site's users only reach it by a path that leaves the site, or through a record that's still on the wire. A live loop may be gathered if it's wholly beyond the horizon, even as part of a larger loop that users are near, or if the news that a user is near is still on its way.
- A found loop waits one crossing for each that its probe made, plus the patience, so that its records leave together. Only the highest declared site needs no patience, even if it's unused. Which of the loop's references finds it goes by a hash of the records' names, so renaming a record may change its loop's time and moves.
- In a wait, a crossing is taken to be the period plus the delay of the slowest link that the news of the loop came by, or that leads into a record on its way. Since others may be slower still, a found loop adds the amount by which that link is slower than the one that its probe left by. A record that asks goes by the slowest link that the news or the summons came by. So if the links that count (rule 8) all have one delay, a crossing is the period plus that delay. A wait goes by the delays when it starts, and isn't shortened when one of them is.
- A summons stops at a record that has to ask before it moves, so what's only on the loop by way of that record stays too. The record asks when it would have left. An answer holds for all that the answering reference leads to, so no loop there is gathered until the way from it is cut, and such a loop may take a few crossings longer to go. If there's no answer, the asker's whole loop leaves without asking again.
- Removing a link from a record that's waiting to leave calls off its move, and those of the waiting records at its site that lead to it, unless they still lead on round the loop. Records at other sites may go all the same, for as long as rule 7 allows.
- A note is dropped at its site's first collection after the last holder has released it. If that site's own records or users still link to the record, they keep an ordinary reference to it.

### Contents that are left behind
- A record that's larger than `--carry` leaves its contents where they are at every move, even if they've been fetched before.
- A read is served at the first site on its usual way that has the contents, even the one where it starts. It doesn't stop at a site that has only requested them, unless the record is there.
- A read that reaches the record without meeting the contents waits there, which adds no crossing. That site at once requests them, once however many reads wait, and they're shipped straight to it when the request arrives. The waiting reads are then served in the order they came, even if the record has since moved on or been reclaimed.
- When a record is reclaimed, contents that are with it go too, and otherwise its site at once sends word to drop them. That word, like a request, goes to the last site that requested them, or else to the one that has them. It's acted on as soon as that site has heard, has the contents and has served its waiting reads. A site needs no message to tell itself.
- A rewrite at once serves the reads that wait where the record is. Each site that has the old contents learns of it at once and for nothing, and serves no new read from them. It drops them, unless they've been requested. A request isn't called back: the last site that made one drops them, once they've arrived and its waiting reads are served. `--trace` calls old contents "the contents" too.

### The report
- `all quiet` waits until all contents have arrived or been dropped.
- `shipped` and a loop's line count bytes once contents have set out, so a loop's line leaves out those that set out after it disappears. A move without contents is still a move, and a shipment of contents isn't one.
- `saved` uses a record's size at each move, and is never negative. `fetched` counts the waiting reads that a rewrite serves too.
- The overhead counts 5 to 25 bytes for each message (src/message.stet), including a moved record's links. It doesn't count a label's or a summons's word of the slowest link. A move without contents costs 4 bytes more than a whole one, and a request, a shipment of contents and a word to drop them are each one message of 5 bytes.
