# herd

A simulator of an archive whose sites each collect their own heap, so that a dead loop across sites
would stay forever. It moves such a loop's records to the loop's highest-ranked site, where an
ordinary local collection reclaims them, and reports when each loop disappears and the bytes shipped.

    $ stet build -o tmp/herd
    $ tmp/herd examples/archive.txt examples/script.txt
        580  loop [census index manifest] from 3 sites disappears at oslo: shipped 5,000 of 7,000 bytes
       1460  loop [deed map] from 2 sites disappears at bergen: shipped 500 of 70,500 bytes
       1460  all quiet

    loops      2
    reclaimed  977,500 bytes in 6 records
    shipped    5,500 bytes in 3 moves
    overhead   1,173 bytes in 90 messages
    reads      1 served, 0 of them forwarded
    live       2 records

`shipped` is the records' own bytes, and `overhead` is all that the sites say to each other. To watch
a forwarding note at work, run `tmp/herd examples/moving.txt --horizon 0 --trace`.

A line of the script has to wait if it needs a record that's on the wire. A `read` waits by itself,
but a `link`, an `unlink` or a `rewrite` holds up the rest, and so may put off a loop. If any line
was late, the summary ends with a line such as `late       2 lines, by up to 940 ticks`.

## Live loops
A live loop that's beyond the horizon looks like a dead one, and may be gathered too. So that it
isn't gathered again at each higher site that it grows onto, **a record that has moved twice first
asks round its loop, and stays if any of the loop is near a user.** A list with back links that grows
over 16 or 50 sites ships about 1.5 times its size, however slowly it grows, and 2.5 times in all if
it's then let go.

The limit is that the question has to get round to the horizon, and the answer back, in 64 crossings.
So a live record may still move again and again if users only reach its loop by a one-way path that's
longer than the horizon, if the way round is longer than that wait, or if the links on the way are
much slower than those near the record.

A dead loop with such a record waits for that answer, and then as long again for its records to leave
together. With the defaults, that's about 2,000 ticks more. A long dead list may do so many times.

## Leaving contents behind
A collection only needs a record's links. With `--carry BYTES`, a larger record moves without its
contents, which are only shipped if a read reaches the record without meeting them. The summary then
has three more lines:

    $ tmp/herd examples/archive.txt examples/script.txt --carry 1000
    ...
    shipped    1,500 bytes in 3 moves
    saved      4,000 bytes
    fetched    0 bytes for 0 reads, after up to 0 ticks
    apart      0 bytes in 0 records

`saved` is what the same moves would have shipped whole, less `shipped`. `fetched` gives the bytes
shipped on request, the reads that waited for them and the longest wait. `apart` totals the live
records that don't end at the same site as their contents. To watch a read wait, run
`tmp/herd examples/moving.txt --horizon 0 --carry 0 --trace`.

## Rewriting a record
`rewrite RECORD BYTES` gives a record new contents at the site where it is, and costs no message. A
shipment counts at the size of the contents that it carries, and all else at a record's last size.
So a loop's line may say `shipped 1,000 of 301 bytes`.

With `--carry`, each move goes by the record's size at that time. If the old contents were left at
another site, they serve no more reads there, and are dropped at once. If they've been requested,
they're still shipped first, and serve any reads that were already waiting at a site which the
record has left.

## Input
The files are read as one scenario, and `-` is standard input. A line ends in LF, CR LF or a lone CR,
and `#` starts a comment. A name has to be declared before it's used. FROM is a record, or a site,
which stands for that site's users.

| Line | Meaning |
|-|-|
| `sites NAME...` | Declares sites. Each outranks all those before it. |
| `record NAME SITE BYTES` | Creates a record at a site. |
| `link FROM RECORD`, `unlink FROM RECORD` | Adds or removes a link. |
| `read FROM RECORD` | Follows a link, over the network and through any forwarding notes. |
| `rewrite RECORD BYTES` | Replaces a record's contents with new ones of that size. Its links stay. |
| `delay SITE SITE TICKS` | Sets a link's delay, in both directions. |
| `at TIME CHANGE` | Does any of these but `sites` at that time. The default is time 0. |

| Option | Default | Meaning |
|-|-|-|
| `--period N` | 10 | Ticks between a site's collections. |
| `--delay N` | 5 | The delay of a link that has no `delay` line. |
| `--horizon N` | 16 | A record is suspect if it's more than N site crossings from every user. With less, dead loops go sooner, and more live ones move. |
| `--patience N` | 8 | The crossings that a loop waits, in case it's part of a larger one with a higher site. With less, loops go sooner, and more records move twice. |
| `--carry BYTES` | | A record of more than BYTES bytes moves without its contents. By default, all move whole. |
| `--trace` | | Prints every move, read, rewrite, wait, dropped note and reclaimed record too, and all contents that are shipped or dropped by themselves. |

It exits with 1 for a mistake in the scenario, which it names by file and line, and with 2 for a bad
option, a file that it can't read or output that it can't write.

## How it works
A site sees only its own heap, its messages and the links' delays.

1. Each reference between sites is labeled with its distance from the users. Around a dead loop, that
   rises until it passes the horizon (src/label.stet).
2. Suspect references then carry probes, and only the highest site's probe gets round the loop. That
   site summons the loop's records, and nothing that merely hangs off it (src/herding.stet).
   Their wait to leave goes by the links that lead to the loop, and no others (src/news.stet).
   A record that has moved twice first asks round the loop whether a user is near (src/inquiry.stet).
3. They go straight there, and leave forwarding notes until every holder has the new address and has
   released the old one (src/migration.stet).
4. The loop is now inside one heap, and its next collections free it (src/heap.stet).
5. A record that moves without its contents names the site to ask for them, or to tell when it's
   reclaimed (src/depot.stet and src/fetching.stet).

A million records in small loops on 16 sites take 15 to 20 seconds and 1 GB. Most changes only cost
time for the records whose labels they alter, and for those records' links. But some inputs alter
so many labels that the time grows much faster than their size:

| On 16 sites | 10,000 records | 40,000 records |
|-|-|-|
| A live doubly linked list that grows a record at a time | 25 seconds | minutes |
| A dead chain in which each record also links to a random older one | 2 seconds | 25 seconds |

A large horizon takes long too. So may opening and closing a large catalog, emptying one that's waiting
to leave, updating a copy-on-write tree, and swapping the users' only link into a structure with back
links for a distant one.

A scenario with `delay` lines takes up to a quarter longer than these times. `--carry` adds up to
about a tenth to a run's time and memory.

## What's checked
The rules are numbered as in NOTES.md. A proof covers every run that doesn't panic.

**Proved**

Most of these are about one step at one site, and go by that site's own account of its links and
contents. It's only tested that this account matches the script, and that each line of the script
and each message leads to the right step.

- A site only ships a record to a higher-ranked site (rule 4).
- A site never ships a record that its own users reach by links inside that site (rule 2). A path
  that leaves the site and comes back doesn't count.
- A collection never frees a record, a note or a reference that the site's users link to, that
  another site holds, or that a surviving record at that site links to (rule 1). That it frees all
  the rest is only tested.
- A record or its note stays as long as another site's reference leads to it (rules 1 and 5), since
  the two sites always agree on how many such references there are, counting those on the wire. It's
  only tested that references lead to the record in the end, that no read is still on its way when a
  note goes, and that a note does go.
- The network hands over each packet once, and after all those that were sent before it on its wire.
  A packet is due after the delay that was last set for its link, or with the packet ahead of it if
  that's later. Keeping the clock by those times is only tested.
- The check on a record's new address refuses it if a higher, and so newer, home is known. That a
  site obeys this check is only tested.
- Once a read is in line for contents, it keeps its place, whatever becomes of the record. When the
  site accepts the contents, or rewrites the record, it serves each such read once, in order (rule
  9). It's only tested that a read joins the line, that the contents arrive, and that the site
  doesn't mistake them for old ones and drop them.
- Once a site has been told that contents which were left with it are old, it serves no new read
  from them (rule 9). That each such site is told is only tested.
- A rewrite leaves the report's counts of shipped bytes as they were (rule 14). That a shipment
  counts at the right size, and that those counts are what's printed, are only tested.
- The site that rewrites a record sends nothing for it, and leaves its links and its planned moves
  alone (rule 14). That no time changes in the whole archive is only tested.
- A reference only says that a user is near a loop if it's at the horizon, or is passing on such an
  answer, which weakens at each crossing. That the answer is withdrawn once the users have gone is
  only tested.
- When a site is asked to ship or drop contents, it only does so if it has them, and then it has them
  no longer (rule 11). That they're in just one place in the whole archive isn't proved, but is
  checked on every run.

**Checked on every run,** which panics otherwise: nothing links to a reclaimed record, every message
finds the record or note that it needs, and no garbage is left at the end. Contents are only shipped,
read or dropped at the one site that has them, are only dropped once their record is reclaimed or
rewritten, and are then gone by the end.

**Only tested**
- Rules 3, 6, 7 and 10, and the rest of 1, 2 and 5. A referee (src/referee.tests) holds thousands of
  random runs to rules 1 to 7 and 10, against a plain model, while users change and read links,
  records move and delays change. After every step it also compares the counts, follows every
  reference to its record, and sees that each note stays while it's needed, and goes within a period
  after. The runs have up to 12 sites and 100 records, and some use the default options. In others,
  records have to ask for a user before their first or second move.
- Rule 8. Random runs print the same when every link that nothing crossed gets another delay. Their
  loops also keep their times when busy outposts are added, with records that hang off the loops.
- Rules 9 and 10. Random runs make their other lines at the same times with their reads and without. The
  referee sees that each read is made as soon as its record is there, and is served once. The tests
  of outposts and of runs without reads don't shorten a delay that counts, since that's the
  exception in rule 13.
- The rest of rule 11, and rule 12. In a thousand more runs with `--carry`, the referee also follows
  each read, request and word to drop in a plain model of the contents (src/plain_contents.tests),
  and compares the three totals. As many runs, in which no delay is shortened, have the same moves,
  notes, loops and script times with the option as without, and ship no more.
- Rewrites. The referee and that model follow a thousand more runs, whose records are rewritten as
  they move and while reads wait. As many have the same moves, notes and loops at the same times
  without their rewrites, once those that hold up the script are left out. There, no delay is
  shortened in a run with `--carry`.
- A collection against a full trace, and that everyday changes to a large heap trace only a few
  records. Scripts of over a million such changes run in seconds (test/scale.sh), and so do 100,000
  swaps of a snapshot, or of records that share a target (test/swaps.sh).
- Rule 15. Random runs print the same trace of their own records when unlinked ones are added,
  wherever those are declared. A `delay` line that repeats the default makes no difference either.
- A growing archive. In random ones on up to 20 sites, no record moves more than twice while it's
  live, or three times in all. On 16 and 50 sites, at three speeds, one ships at most three times its
  size, even once it's let go (test/growth.sh).
- The bytes shipped. The least possible is each record that isn't at its loop's highest site, once.
  These are results on the tests' samples, and not limits for every input:

  | Dead structure | Ships |
  |-|-|
  | A plain ring, even if its records have to ask | the least |
  | A tree with parent links or a tangle, of up to 300 records on 16 sites | the least |
  | A doubly linked list of up to 10 records | the least |
  | A longer one, of up to 10,000 records on 50 sites | at most 1.6 times the least |

  With more sites, a long list's records move more often: about twice each on 200 sites. Waiting for
  answers changes the order in which such a list is gathered. That mostly ships the same or less, but
  in about one sample in fifty it shipped more, by up to 15%.
- The parser, the report and the exit codes.
