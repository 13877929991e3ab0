# Reviews

## 2027-01-08, at b5f168b
One bug was found, in reading the nodes file. None was found in `--max-per-node`.

### Tried, on the built program
- 6,000 random clusters against a new model of README.md's rules, with odd names, CR LF, time zones,
  times at each margin's edge, cut and set-aside listings, and limits. All three files and the
  plan's totals matched.
- 500 clusters repaired night after night with `--max-per-node 1`. None ended with more objects
  under the target than it did without the limit.
- 2 million objects on 600 nodes with a silent rack and a limit (11 s, 60 MB), wide codes with
  duplicates, an object with 70,000 fragments, one in 3,000 racks, and a 20 MB name.
- Odd option values, links, a pipe that stalls for two minutes, a report given as input, a doubled
  listing, a listing replaced or rewritten during the run, a kill, and too few file descriptors.

### Bug: a no-break space that isn't in UTF-8 splits a rack, and hides an endangered object
**Input.** example/, with the byte A0 after a2's `rack-a`. That's a no-break space in Latin-1 or
Windows-1252, as a spreadsheet might save it. The soft hyphen, AD, does the same.

    LC_ALL=C sed '2s/$/\xa0/' example/nodes.tsv > tmp/nodes.tsv
    tmp/main --catalog example/catalog.tsv --nodes tmp/nodes.tsv --listings example/listings --out tmp/report --plan

**Right answer.** Exit 1, as for the same character in UTF-8. README.md says that a rack's name can't
have "a character that can't be seen, such as a no-break space". It doesn't ask for UTF-8, and
a test says that the name can be in any encoding.

**What it did.** It exited with 0 and no warning. crowded.zip, which is destroyed if rack-a fails,
left both the queue and the plan. With `--target 2` its `survives` shows as 1, where it's really 0.

### For the owner to decide
Each of these was seen. They follow the rules as written, but could hurt a user. Unless a time is
given, the listings began an hour before the dump, and everything was written days before.

1. **Can a name be deleted and made again with the same generation?** The catalog has x's generation
   1 on a1, written two hours ago, and a1 has lost it. b1 has a generation 1 from six days ago, as
   an earlier x would leave. Nothing is called lost, and the plan copies b1's old bytes to a1.
   README.md says that generations rise with each overwrite, but not that they have to after a delete.
2. **Should a copy that the catalog doesn't name get anything removed?** x's generation 2 needs 2
   fragments, and the catalog has `a1` and `-`. b1 listed fragment 1, so generation 1 is called
   `superseded`. But b1's copy may have been dropped since its listing, which leaves generation 2
   beyond repair. Dumping last, as advised, leaves more time for that.
3. **Should such a copy keep an object out of the queue?** The catalog has x's one fragment only on
   b1, and a1, in another rack, listed it too. x isn't queued, though readers know of only one rack.
4. **Should a full node's steps go elsewhere?** With `--max-per-node 1`, an object that survives 0
   failures was put off because c1 was full, while c2, which could have taken it, served one that
   survives 1. The ticket asks for that, but also for the most endangered to be served first.
5. **Should an unfinished overwrite hide a loss?** x needs 2 fragments, and two of its three are gone.
   One recent fragment of generation 2 makes them unknown, so x isn't called beyond repair.
6. **Should a node whose listing stopped early be relied on?** It may have died. It's still chosen as
   a source over a fully listed node, and its copy alone can get the older generation abandoned.
7. **Should a run with no listings be refused?** With every listing gzipped, it exits with 0 and writes
   a report in which every node is silent. A run with every listing set aside is refused.
8. **Should racks that look alike be refused?** `é` as one character and as two are different racks,
   and so are `A` and `A` with U+2800, a blank. An object that's all in one rack then isn't queued.

Two limits that the owner has settled behave as described. An upload from three hours before the
dump that hasn't reached the catalog is called abandoned. An object that no node has isn't queued if
its WRITTEN is 11 hours after the dump.

On NOTES.md's open question, working `survives_after` out again looks right: the first number would
promise what a step that's put off was to give.
