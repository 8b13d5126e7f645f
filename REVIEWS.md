# Reviews

## 2027-01-08, of b450e45

### Bugs, worst first
**1. A record that nothing links to changes a loop's time, and its bytes.** With the default options:

    sites u a b c
    record other u 1
    record x c 100
    record y a 100
    record z b 100
    link x y
    link y z
    link z x
    link x z

- Right: the loop goes at the same time with `other` as without it. README.md says "Unlinked records
  make no difference to when anything happens to the others", and by rule 8, `u` has no part in it.
- Seen: it goes at 240. Without the line for `other`, or with that line last, it goes at 250. So if
  `at 245 link c x` is added, the run succeeds without `other`, and exits with 1 with it.
- It's common, and can be large. I put that line ahead of 1,500 random dead structures of 20 to 200
  records on 16 sites (doubly linked lists, and rings with three more links). It changed the loop's
  line in 1,135, and the bytes shipped in 164. One loop went at 3,210 and not at 11,280.

**2. Replacing a snapshot of a catalog with back links takes minutes, on one site.**

    awk -v n=100000 'BEGIN { print "sites a\nrecord catalog a 1"
      for (i = 0; i < n; i++) {
        print "record r" i, "a 1\nlink catalog r" i "\nlink r" i, "catalog"
        at = "at " 10 * i
        print at, "record v" i, "a 1\n" at, "link v" i, "catalog\n" at, "link a v" i
        if (i) print at, "unlink a v" i - 1
      } }' | tmp/main -

- Right: a few seconds. Nothing moves or is sent, and the site's users reach the catalog and its
  entries throughout, so none of their labels alters. README.md only warns of inputs that alter many
  labels, and this is neither of its two deep shapes.
- Seen: the right answer, after 9 minutes. With n = 10,000 it takes 2.5 seconds, and with 40,000, 41.
  Without the links back to `catalog`, or with `link a catalog` added, 100,000 take 0.3 seconds.
- It's as slow when a site's users hold just one record of a structure with back links, and swap it
  for another, far away, every 10 ticks. With 40,000 records and as many swaps, a tree with parent
  links takes 59 seconds, a catalog 42 and a doubly linked list 32.

### For the owner to decide
README.md or NOTES.md names each of these gaps. I tried them, and they could hurt a user.
- **A read can get replaced contents long after the rewrite** (rule 9, and an open question). With a
  link of 500 ticks, a read made at 900 was served the old contents at 1,900, after a rewrite at
  1,300. Nothing that herd prints says that they were old.
- **With `--carry`, a rewrite can change another loop's time** once a delay has been shortened (rule
  13, and an open question). One rewrite that held nothing up took a loop from 1,170 to 280. The
  ticket's last "must hold" has no such exception.
- **Opening and closing a large catalog is slow.** If only `s1`'s users hold a catalog at `s0`, then
  each `link s0 catalog` and `unlink s0 catalog` alters all its entries' labels. With 40,000 entries
  and as many visits, that takes 50 seconds. It isn't one of the two shapes that NOTES.md allows.
- **Declaring an unused highest site puts off loops,** since only the highest site of all needs no
  patience. A loop on `a` and `b` goes at 230 after `sites a b`, and at 350 after `sites a b c`.
  Rule 8 reads as if it couldn't.

### Tried, with nothing found
- 73,000 random scenarios on up to 9 sites, with rewrites, reads, changing links and delays, and
  varied options, each with `--carry` and without. None panicked or hung. A separate model replayed
  the traces, and checked rules 1, 2, 4, 9 and 11, the records left, the loops' bytes and the byte
  totals. Those that change no delay were also compared for rules 12 and 15, and without their reads.
  It skipped rules 1 and 2 where the script was held up, and rule 2 and the runs with `--carry` where
  a delay changed.
- About 25 other shapes of 40,000 records, such as snapshot chains, queues, rings, grids, tangles and
  lists kept in order of use. Eleven also ran with uneven delays, on 200 sites and with a horizon of
  0. The slowest took 13 seconds.
- Times, delays and sizes of 2^63 - 1; bad numbers and options; a byte order mark, CR LF, no last
  newline and empty input; keywords as names; a file given twice; a folder; a full disk; and herd
  piped into itself.
