# herd

herd simulates a backup archive that keeps linked records at several sites. Each site collects its
own garbage, so a dead loop of records that spans sites would stay forever. herd moves such a loop's
records to the loop's highest-ranked site, where an ordinary local collection reclaims them.

You give it the records, a script of changes and the delays between sites. It tells you when each
loop disappears, and how many bytes had to be shipped.

## A first run
In this scenario, a photo at bergen and an album at oslo link to each other. Bergen's users hold the
photo, and let go of it at time 100.

    $ cat examples/pair.txt
    sites bergen oslo

    record photo bergen 5000
    record album oslo 200
    link photo album
    link album photo
    link bergen photo

    at 100 unlink bergen photo

Build herd and run it:

    $ stet build -o tmp/herd
    $ tmp/herd examples/pair.txt
        330  loop [photo album] from 2 sites disappears at oslo: shipped 5,000 of 5,200 bytes
        330  all quiet

    loops      1
    reclaimed  5,200 bytes in 2 records
    shipped    5,000 bytes in 1 move
    overhead   364 bytes in 28 messages
    reads      0 served, 0 of them forwarded
    live       0 records

Each event begins with its time, in ticks. Oslo outranks bergen, so the photo was shipped there, and
the loop was gone at 330. `shipped` is the records' own bytes, and `overhead` is all that the sites
said to each other. Add `--trace` to see each step. For a larger example, run
`tmp/herd examples/archive.txt examples/script.txt`.

## Writing a scenario
herd reads all the files that you name as one scenario, and `-` is standard input. A line ends in LF,
CR LF or a lone CR, and `#` starts a comment. A name has to be declared before it's used. FROM is a
record, or a site, which stands for that site's users.

| Line | Meaning |
|-|-|
| `sites NAME...` | Declares sites. Each outranks all those before it. |
| `record NAME SITE BYTES` | Creates a record at a site. |
| `link FROM RECORD`, `unlink FROM RECORD` | Adds or removes a link. |
| `read FROM RECORD` | Follows a link over the network, even if the record has moved. |
| `rewrite RECORD BYTES` | Replaces a record's contents with new ones of that size. Its links stay. |
| `delay SITE SITE TICKS` | Sets the delay of the link between two sites, in both directions. |
| `at TIME CHANGE` | Does any of these but `sites` at that time. The default is time 0. |

A line has to wait if it needs a record that's on the wire between two sites. A `read` waits by
itself, but a `link`, an `unlink` or a `rewrite` holds up the rest, and so may put off a loop. If any
line was late, the summary ends with a line such as `late       2 lines, by up to 940 ticks`.

herd exits with 1 for a mistake in the scenario, which it names by file and line. It exits with 2 for
a bad option, a file that it can't read or output that it can't write. NOTES.md has the finer rules.

## How a loop is found
A site sees only its own heap, its messages and the links' delays, so it can't know that a loop is
dead. It goes by distance instead. A *crossing* is one step from a site to another, along a link
between records. The *horizon* is the most crossings that a record can be from a user, and still
count as near one. A record that's beyond the horizon is a *suspect*.

1. Each reference between sites is labeled with its distance from the users. Around a dead loop, that
   rises until it passes the horizon (src/label.stet).
2. Suspect references then carry probes, and only the highest site's probe gets round the loop. That
   site summons the loop's records, and nothing that merely hangs off it (src/herding.stet). They
   wait so as to leave together, for a time that only the links leading to the loop affect
   (src/news.stet).
3. They go straight to that site. Each leaves a *forwarding note*, which passes reads on until every
   holder has the new address and has released the old one (src/migration.stet). To watch a note at
   work, run `tmp/herd examples/moving.txt --horizon 0 --trace`.
4. The loop is now inside one heap, and its next collections free it (src/heap.stet).

## Options
| Option | Default | Meaning |
|-|-|-|
| `--period N` | 10 | Sets the ticks between a site's collections. |
| `--delay N` | 5 | Sets the delay of a link that has no `delay` line. |
| `--horizon N` | 16 | Makes a record suspect if it's more than N crossings from every user. With less, dead loops go sooner, and more live ones move. |
| `--patience N` | 8 | Has a loop wait as long as N more crossings take, in case it's part of a larger one with a higher site. With less, loops go sooner, and more records move twice. |
| `--carry BYTES` | | Moves a record of more than BYTES bytes without its contents. By default, all move whole. |
| `--trace` | | Also prints every move, read, rewrite, wait, dropped note and reclaimed record, and all contents that are shipped or dropped by themselves. |

## Live loops
A live loop that's beyond the horizon looks like a dead one, and may be gathered too. So that it
isn't gathered again at each higher site that it grows onto, a record that has moved twice *asks*
before it moves again (src/inquiry.stet). It sends a question round its loop, and stays if the answer
is that any of the loop is near a user. A list with back links that grows over 16 or 50 sites ships
about 1.5 times its size, however slowly it grows, and 2.5 times in all if it's then let go.

The question has to get round to the horizon, and the answer back, in the time of 64 crossings. So a
live record may still move again and again if users only reach its loop by a one-way path that's
longer than the horizon, if the way round is longer than that wait, or if the links on the way are
much slower than those near the record.

A dead loop with such a record waits for that answer, and then as long again for its records to leave
together. With the defaults, that's about 2,000 ticks more. A long dead list may do so many times.

## Leaving contents behind
A collection only needs a record's links. With `--carry BYTES`, a larger record moves without its
contents, which are only shipped if a read reaches the record without meeting them (src/depot.stet
and src/fetching.stet). The summary then has three more lines:

    $ tmp/herd examples/pair.txt --carry 1000
    ...
    shipped    0 bytes in 1 move
    saved      5,000 bytes
    fetched    0 bytes for 0 reads, after up to 0 ticks
    apart      0 bytes in 0 records
    ...

`saved` is what the same moves would have shipped whole, less `shipped`. `fetched` gives the bytes
shipped on request, the reads that waited for them and the longest wait. `apart` totals the live
records that don't end at the same site as their contents. To watch a read wait, run
`tmp/herd examples/moving.txt --horizon 0 --carry 0 --trace`.

## Rewriting a record
`rewrite RECORD BYTES` gives a record new contents at the site where it is, and costs no message. A
shipment counts at the size of the contents that it carries, and all else at a record's last size.
So a loop's line may say `shipped 1,000 of 301 bytes`.

With `--carry`, each move goes by the record's size at that time. If the old contents were left at
another site, they serve no more reads there, and are dropped at once. If they've been requested,
they're still shipped first, and serve any reads that were already waiting at a site which the
record has left.

## Speed
A million records in small loops on 16 sites take 15 to 30 seconds and 1 GB. A scenario with `delay`
lines takes up to a quarter longer, and `--carry` adds up to about a tenth to a run's time and memory.

Most changes only cost time for the records whose labels they alter, and for those records' links.
But for the shapes below, the time grows much faster than the input. The times are rough, and can
double from one machine to another.

| Slow shape | 10,000 records | 40,000 records |
|-|-|-|
| A live doubly linked list on 16 sites that grows a record at a time | 25 seconds | minutes |
| A dead chain on 16 sites, in which each record also links to a random older one | 2 seconds | 25 seconds |
| A chain of snapshots on 16 sites that all link to one base record | 1 second | 10 seconds |
| Opening and closing records on a shared target, with gaps between | 1 second | 20 seconds |
| Opening and closing a large catalog, once for each of its entries | 10 seconds | minutes |

To open a record is to have its site's users link to it, and to close it is to unlink it again. These
can be slow too:

- Emptying a large catalog that's waiting to leave.
- Updating a copy-on-write tree.
- Swapping the users' only link into a structure with back links for a distant one.
- Using a large `--horizon`, since each dead loop has to count up to it.

## What's proved, and what's only tested
The rules are numbered as in NOTES.md. Each is checked in one or more of three ways:

- **Proved** means that it holds in every run that doesn't panic. Most proofs are about one step at
  one site, and go by that site's own account of its links and contents. It's only tested that this
  account matches the script, and that each line and each message leads to the right step.
- **Checked** means that every run tests it, and panics if it doesn't hold.
- **Tested** means that it holds in the tests' samples. A *referee* follows thousands of random runs
  step by step against a plain model, while users change and read links, records move and delays
  change (src/referee.tests). The runs have up to 12 sites and 100 records. Some use the default
  options, and in some, records have to ask before their first or second move. A thousand more have
  `--carry`, and a thousand have rewrites. Other tests play a random scenario twice, with one
  difference, and compare the runs (src/comparisons.tests).

**Rule 1: no live record is reclaimed.**
- Proved: A collection never frees a record, a note or a reference that the site's users link to,
  that another site holds, or that a surviving record at that site links to.
- Proved: A record or its note stays as long as another site's reference leads to it, since the two
  sites always agree on how many such references there are, counting those on the wire.
- Checked: Nothing links to a reclaimed record.
- Tested: The referee holds the whole archive to the rule, and compares the counts at every step.

**Rule 2: a record that its own site's users reach doesn't move.**
- Proved: A site never ships a record that its own users reach by links inside that site. A path that
  leaves the site and comes back doesn't count.
- Tested: The referee checks each move against the script's links.

**Rule 3: links keep working during a move.**
- Proved: The check on a record's new address refuses it if a higher, and so newer, home is known.
- Checked: Every message finds the record or note that it needs.
- Tested: Sites obey that check, and every reference leads to its record in the end.

**Rule 4: records only move upward.**
- Proved: A site only ships a record to a higher-ranked site.

**Rule 5: a note stays while it's needed, and then goes.**
- Proved: A note stays as long as another site's reference leads to it, as under rule 1.
- Tested: No read is still on its way when a note goes, and it goes within a period of its last use.

**Rule 6: every dead loop disappears, and is reported once.**
- Proved: A reference only says that a user is near a loop if it's at the horizon, or is passing on
  such an answer, which weakens at each crossing.
- Checked: No garbage is left at the end.
- Tested: A collection frees just what a full trace would, an answer is withdrawn once the users have
  gone, and each loop is reported once.

**Rule 7: few bytes are shipped.**
- Tested: The referee sees that only records on a loop move.
- Tested: In random growing archives on up to 20 sites, no record moves more than twice while it's
  live, or three times in all. On 16 and 50 sites, at three speeds, one ships at most three times its
  size, even once it's let go (test/growth.sh).
- Tested: The least that a dead loop can ship is each record that isn't at its highest site, once.
  The table gives the results on the tests' samples, which aren't limits for every input.

  | Dead structure | Ships |
  |-|-|
  | A plain ring, even if its records have to ask | the least |
  | A tree with parent links or a tangle, of up to 300 records on 16 sites | the least |
  | A doubly linked list of up to 10 records | the least |
  | A longer one, of up to 10,000 records on 50 sites | at most 1.6 times the least |

  With more sites, a long list's records move more often: about twice each on 200 sites. Waiting for
  answers changes the order in which such a list is gathered. That mostly ships the same or less, but
  in about one sample in fifty it shipped more, by up to 15%.

**Rule 8: a loop's time only depends on the links that lead to it.**
- Tested: Runs print the same when every link that nothing crossed gets another delay, and have the
  same events when a `delay` line repeats the default. Loops keep their times when busy sites are
  added, with records that hang off the loops, in runs that shorten no delay that counts.

**Rule 9: every read is served once, from the right contents.**
- Proved: Once a read is in line for contents, it keeps its place, whatever becomes of the record.
  When the contents arrive, or the site rewrites the record, it serves each such read once, in order.
- Proved: Once a site has been told that contents which were left with it are old, it serves no new
  read from them.
- Checked: A read is only served at a site that has contents for it.
- Tested: A read joins the line, the contents do arrive, and each site with old ones is told. The
  referee sees that every read is served once.

**Rule 10: a read makes no other line late, and the summary reports late lines.**
- Tested: The referee works out when each line is made, and holds the summary to that. Runs that
  shorten no delay make their other lines at the same times with their reads and without.

**Rule 11: contents are in one place, and go when they aren't needed.**
- Proved: When a site is asked to ship or drop contents, it only does so if it has them, and then it
  has them no longer.
- Checked: Contents are only shipped or dropped at the one site that has them, are only dropped once
  their record is reclaimed or rewritten, and are then gone by the end.
- Tested: The referee follows each read, request, rewrite and word to drop in a plain model of the
  contents (src/plain_contents.tests), and compares `saved`, `fetched` and `apart` with it.

**Rule 12: `--carry` changes no times, and ships no more.**
- Tested: A thousand runs that shorten no delay have the same moves, notes, loops and script times
  with the option as without, and ship no more.

**Rule 13: links keep their order.**
- Proved: The network hands over each packet once, and after all those that were sent before it on
  its wire. A packet is due after the delay that was last set for its link, or with the packet ahead
  of it if that's later.
- Tested: The clock keeps to those times.

**Rule 14: a rewrite changes no earlier count, and no loop's time.**
- Proved: A rewrite leaves the report's counts of shipped bytes as they were.
- Proved: The site that rewrites a record sends nothing for it, and leaves its links and its planned
  moves alone.
- Tested: A shipment counts at the right size, and those counts are what's printed.
- Tested: A thousand runs have the same moves, notes and loops at the same times without their
  rewrites, once those that hold up the script are left out. Those with `--carry` shorten no delay.

**Rule 15: an unlinked record changes nothing.**
- Tested: Runs print the same trace of their own records when unlinked ones are added, wherever those
  are declared.

**The rest is only tested.** That includes the parser, the report's wording and the exit codes, and
that everyday changes to a large heap trace only a few records. Scripts of over a million such changes
run in seconds (test/scale.sh), and so do 100,000 swaps of a snapshot, or of records that share a
target (test/swaps.sh).

To run all the proofs and tests, use `stet prove --thorough` and `stet test --thorough --scripts`.
