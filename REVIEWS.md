# Reviews

## 2027-01-08, of b450e45

### Bugs, worst first
**1. A record that nothing links to changes a loop's time, and its bytes.** With the default options:

    sites u a b c
    record other u 1
    record x c 100
    record y a 100
    record z b 100
    link x y
    link y z
    link z x
    link x z

- Right: the loop goes at the same time with `other` as without it. README.md says "Unlinked records
  make no difference to when anything happens to the others", and by rule 8, `u` has no part in it.
- Seen: it goes at 240. Without the line for `other`, or with that line last, it goes at 250. So if
  `at 245 link c x` is added, the run succeeds without `other`, and exits with 1 with it.
- It's common, and can be large. I put that line ahead of 1,500 random dead structures of 20 to 200
  records on 16 sites (doubly linked lists, and rings with three more links). It changed the loop's
  line in 1,135, and the bytes shipped in 164. One loop went at 3,210 and not at 11,280.

**2. Replacing a snapshot of a catalog with back links takes minutes, on one site.**

    awk -v n=100000 'BEGIN { print "sites a\nrecord catalog a 1"
      for (i = 0; i < n; i++) {
        print "record r" i, "a 1\nlink catalog r" i "\nlink r" i, "catalog"
        at = "at " 10 * i
        print at, "record v" i, "a 1\n" at, "link v" i, "catalog\n" at, "link a v" i
        if (i) print at, "unlink a v" i - 1
      } }' | tmp/main -

- Right: a few seconds. Nothing moves or is sent, and the site's users reach the catalog and its
  entries throughout, so none of their labels alters. README.md only warns of inputs that alter many
  labels, and this is neither of its two deep shapes.
- Seen: the right answer, after 9 minutes. With n = 10,000 it takes 2.5 seconds, and with 40,000, 41.
  Without the links back to `catalog`, or with `link a catalog` added, 100,000 take 0.3 seconds.
- It's as slow when a site's users hold just one record of a structure with back links, and swap it
  for another, far away, every 10 ticks. With 40,000 records and as many swaps, a tree with parent
  links takes 59 seconds, a catalog 42 and a doubly linked list 32.

### For the owner to decide
README.md or NOTES.md names each of these gaps. I tried them, and they could hurt a user.
- **A read can get replaced contents long after the rewrite** (rule 9, and an open question). With a
  link of 500 ticks, a read made at 900 was served the old contents at 1,900, after a rewrite at
  1,300. Nothing that herd prints says that they were old.
- **With `--carry`, a rewrite can change another loop's time** once a delay has been shortened (rule
  13, and an open question). One rewrite that held nothing up took a loop from 1,170 to 280. The
  ticket's last "must hold" has no such exception.
- **Opening and closing a large catalog is slow.** If only `s1`'s users hold a catalog at `s0`, then
  each `link s0 catalog` and `unlink s0 catalog` alters all its entries' labels. With 40,000 entries
  and as many visits, that takes 50 seconds. It isn't one of the two shapes that NOTES.md allows.
- **Declaring an unused highest site puts off loops,** since only the highest site of all needs no
  patience. A loop on `a` and `b` goes at 230 after `sites a b`, and at 350 after `sites a b c`.
  Rule 8 reads as if it couldn't.

### Tried, with nothing found
- 73,000 random scenarios on up to 9 sites, with rewrites, reads, changing links and delays, and
  varied options, each with `--carry` and without. None panicked or hung. A separate model replayed
  the traces, and checked rules 1, 2, 4, 9 and 11, the records left, the loops' bytes and the byte
  totals. Those that change no delay were also compared for rules 12 and 15, and without their reads.
  It skipped rules 1 and 2 where the script was held up, and rule 2 and the runs with `--carry` where
  a delay changed.
- About 25 other shapes of 40,000 records, such as snapshot chains, queues, rings, grids, tangles and
  lists kept in order of use. Eleven also ran with uneven delays, on 200 sites and with a horizon of
  0. The slowest took 13 seconds.
- Times, delays and sizes of 2^63 - 1; bad numbers and options; a byte order mark, CR LF, no last
  newline and empty input; keywords as names; a file given twice; a folder; a full disk; and herd
  piped into itself.

## 2027-01-08, of 82e51aa
The code is the same as in the review above, so its two bugs are still there.

### Bugs, worst first
**1. A live list with back links is shipped many times over, if it grows onto higher sites.** Here an
archive fills its 16 sites in order, two at a time, and the users hold the newest record:

    awk -v k=16 'BEGIN { for (s = 0; s < k; s++) print "sites s" s
      for (i = 0; i < (k - 1) * 100; i++) {
        at = "at " 100 * i
        print at, "record r" i, "s" int(i / 100) + i % 2, 1000 "\n" at, "link s0 r" i
        if (!i) continue
        print at, "link r" i, "r" i - 1 "\n" at, "link r" i - 1, "r" i "\n" at, "unlink s0 r" i - 1
      } }' | tmp/main -

- Right: about 1,500,000 bytes. NOTES.md says that a live loop which has been gathered "then stays
  there. So a long live list with back links ships about its own size", and SPEC.md wants few bytes.
- Seen: `shipped 11,242,000 bytes in 11,242 moves`, or 7.5 times the archive, with nothing reclaimed.
  `--trace` shows `r0` moving 15 times, to each site in turn. With k = 50 it's 24 times the archive.
- With every line at time 0, it still ships twice its size. A list that grows on random sites ships
  just under its size.

**2. Opening records that share one target takes minutes.** There's no loop, and nothing moves:

    awk -v n=100000 'BEGIN { print "sites a b\nrecord dict a 1"
      for (i = 0; i < n; i++) print "record r" i, "a 1\nlink r" i, "dict\nlink b r" i
      for (i = 0; i < n; i++) {
        print "at", 10 * i, "link a r" i
        if (i) print "at", 10 * i, "unlink a r" i - 1
      } }' | tmp/main -

- Right: a second or so. README.md says that most changes only cost time for the records whose labels
  they alter, and for those records' links. Each step alters two, which have one link each. `a`'s
  users reach `dict` throughout, so its label never alters.
- Seen: the right answer, after 2 minutes. With n = 10,000 it takes 0.6 seconds, and with 40,000, 18.
  With `link a dict` added, or without the links to `dict`, 100,000 take 0.4 seconds.
- A chain of 100,000 snapshots that go round 16 sites, of which the users hold the newest, takes 84
  seconds if each also links to one base record, and 3 if not.

**3. Removing entries from a catalog that's waiting to leave takes minutes, if its link is slow.**

    awk -v d=1000 'BEGIN { print "sites u a b c\ndelay a b", d "\nrecord catalog a 1\nrecord copy b 1"
      print "link catalog copy\nlink copy catalog\nlink u catalog"
      for (i = 0; i < 100000; i++) {
        print "record r" i, "a 1\nlink catalog r" i "\nlink r" i, "catalog"
        print "at", 10 * i, "unlink catalog r" i
      } }' | tmp/main - --horizon 0

- Right: a few seconds. Each `unlink` alters only the label of the entry that it drops, and the rest
  still lead round the loop. This is neither of the two deep shapes that NOTES.md allows.
- Seen: it ends after 2 minutes. With d = 5 it takes 1.5 seconds, for about as many moves and
  messages, and without the `unlink` lines, 0.5. With d = 10,000, I stopped it after 5 minutes.
- It takes as long with the default options, if `u` reaches the catalog by a chain of 18 records
  that alternate between `a` and `u`.

### For the owner to decide
- **Updating a copy-on-write tree costs far more than the tree holds.** Take a binary tree of 65,535
  records of 1,000 bytes, on 16 sites at random. Each update copies the 16 records from a leaf to the
  root, onto random sites, and the users swap the old root for the new. A thousand updates move
  nothing, but send 165 million messages, with an overhead of 1.6 GB, and take over 2 minutes.
  README.md warns of inputs that alter many labels, but NOTES.md only allows for its two shapes.
- **A live loop can be shipped although it's never more than 3 crossings from a user.** NOTES.md only
  allows for one that's wholly beyond the horizon. After `sites v w a b`, let `a`'s users hold `x`, on
  a loop with `y` at `b`. A chain of 20 crossings leads from `x` to `p` at `v`, and then `p` links to
  `q` at `w`, and `q` to `x`. With `delay v w 500`, `at 10000 link v p` and `at 10000 unlink a x`, `x`
  is shipped at 10,200. If that's fine, NOTES.md should say that news of a user takes time too.
- **A link that's slow for two ticks can put off a loop by nine times that delay.** A loop on `a` and
  `b`, after `sites a b c`, goes at 350. With `at 179 delay a b 100000` and `at 181 delay a b 5`, it
  goes at 900,300, since its wait isn't shortened again. NOTES.md goes by the delay "as it is now".
- **Many lines with one time can wait far longer than any link takes,** since they need all their
  records off the wire at once. Rewriting a list of 100,000 records while it was being gathered made
  every line 62,828 ticks late, though no delay was over 1,000. The summary does say so.
- **A large `--horizon` costs time in proportion, for each dead loop.** README.md's first example takes
  11 seconds with 10,000,000. The option accepts 400 times that, which someone might try for "never".
- **A file whose lines end in CR alone is skipped with no warning, if it starts with a comment.** With
  examples/script.txt saved that way, README.md's first example reports no loops, and exits with 0.

### Tried, with nothing found
- 171,000 random scenarios in which users only touch what they can reach, with reads, rewrites,
  changing delays and varied options. Of those, 10,000 had up to 40 sites and hundreds of records. None
  panicked, hung or was refused. Each came to rest up to four times. A separate model checked at each
  rest that just the garbage was gone, that every note had been dropped and every read served, and
  that records had only moved upward, and only if on a loop since the last rest (rule 7). In 18, a
  record moved that had been within the horizon since that rest, which led to the case above.
- Rule 8, in 97,000 scenarios of loops that lead to other loops. Each loop's line stayed the same when
  every link that shouldn't count for it got another delay.
- About 15 more shapes of 40,000 records, such as mirrored pairs, histories with merges, backups that
  share chunks, stars, repeated links, and one loop held by 40,000 sites. The slowest took 27 seconds.
  Dead lists on random sites with uneven delays shipped at most 1.11 times the least.
- Symbolic links and a loop of them; a named pipe and standard input that stall for 40 seconds; `-`
  twice; closed input and output; a line of 80 MB; 300,000 sites; names in other scripts; UTF-16 and
  Latin-1; and a file name that isn't UTF-8.
