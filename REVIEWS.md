# Reviews

## 2027-01-08, at b5f168b
One bug was found, in reading the nodes file. None was found in `--max-per-node`.

### Tried, on the built program
- 6,000 random clusters against a new model of README.md's rules, with odd names, CR LF, time zones,
  times at each margin's edge, cut and set-aside listings, and limits. All three files and the
  plan's totals matched.
- 500 clusters repaired night after night with `--max-per-node 1`. None ended with more objects
  under the target than it did without the limit.
- 2 million objects on 600 nodes with a silent rack and a limit (11 s, 60 MB), wide codes with
  duplicates, an object with 70,000 fragments, one in 3,000 racks, and a 20 MB name.
- Odd option values, links, a pipe that stalls for two minutes, a report given as input, a doubled
  listing, a listing replaced or rewritten during the run, a kill, and too few file descriptors.

### Bug: a no-break space that isn't in UTF-8 splits a rack, and hides an endangered object
**Input.** example/, with the byte A0 after a2's `rack-a`. That's a no-break space in Latin-1 or
Windows-1252, as a spreadsheet might save it. The soft hyphen, AD, does the same.

    LC_ALL=C sed '2s/$/\xa0/' example/nodes.tsv > tmp/nodes.tsv
    tmp/main --catalog example/catalog.tsv --nodes tmp/nodes.tsv --listings example/listings --out tmp/report --plan

**Right answer.** Exit 1, as for the same character in UTF-8. README.md says that a rack's name can't
have "a character that can't be seen, such as a no-break space". It doesn't ask for UTF-8, and
a test says that the name can be in any encoding.

**What it did.** It exited with 0 and no warning. crowded.zip, which is destroyed if rack-a fails,
left both the queue and the plan. With `--target 2` its `survives` shows as 1, where it's really 0.

### For the owner to decide
Each of these was seen. They follow the rules as written, but could hurt a user. Unless a time is
given, the listings began an hour before the dump, and everything was written days before.

1. **Can a name be deleted and made again with the same generation?** The catalog has x's generation
   1 on a1, written two hours ago, and a1 has lost it. b1 has a generation 1 from six days ago, as
   an earlier x would leave. Nothing is called lost, and the plan copies b1's old bytes to a1.
   README.md says that generations rise with each overwrite, but not that they have to after a delete.
2. **Should a copy that the catalog doesn't name get anything removed?** x's generation 2 needs 2
   fragments, and the catalog has `a1` and `-`. b1 listed fragment 1, so generation 1 is called
   `superseded`. But b1's copy may have been dropped since its listing, which leaves generation 2
   beyond repair. Dumping last, as advised, leaves more time for that.
3. **Should such a copy keep an object out of the queue?** The catalog has x's one fragment only on
   b1, and a1, in another rack, listed it too. x isn't queued, though readers know of only one rack.
4. **Should a full node's steps go elsewhere?** With `--max-per-node 1`, an object that survives 0
   failures was put off because c1 was full, while c2, which could have taken it, served one that
   survives 1. The ticket asks for that, but also for the most endangered to be served first.
5. **Should an unfinished overwrite hide a loss?** x needs 2 fragments, and two of its three are gone.
   One recent fragment of generation 2 makes them unknown, so x isn't called beyond repair.
6. **Should a node whose listing stopped early be relied on?** It may have died. It's still chosen as
   a source over a fully listed node, and its copy alone can get the older generation abandoned.
7. **Should a run with no listings be refused?** With every listing gzipped, it exits with 0 and writes
   a report in which every node is silent. A run with every listing set aside is refused.
8. **Should racks that look alike be refused?** `é` as one character and as two are different racks,
   and so are `A` and `A` with U+2800, a blank. An object that's all in one rack then isn't queued.

Two limits that the owner has settled behave as described. An upload from three hours before the
dump that hasn't reached the catalog is called abandoned. An object that no node has isn't queued if
its WRITTEN is 11 hours after the dump.

On NOTES.md's open question, working `survives_after` out again looks right: the first number would
promise what a step that's put off was to give.

## 2027-01-08, a second review, at 49b8ab3
One bug was found, in the time that `--plan` takes. No wrong answer was found. The code hasn't changed
since the review above, so its bug and its questions still stand.

### Tried, on the built program
- A queue and a limited plan of 4.5 GB each, from a CR LF catalog (52 s, 34 MB). Every line was right.
- 300 runs that were sent TERM, INT, HUP or STOP at a random moment, and 25 rounds of six runs at once
  in one folder. Each left one whole report.
- Each output file as a folder, a pipe, a link or a read-only file; other people's files in the output
  folder; the listings folder as the output; a closed or full standard output; and `ulimit -f`.
- Leap seconds, nanoseconds, the years 1 and 1969, generation 2^64 - 1, 17 spellings of `--grace`, and
  nodes named `..`, `end` and `::1`.
- 17 layouts with mirrored or duplicated fragments, none of which got `lower-bound`, and plans for
  31 mixes of code, racks and target, on up to 15,000 nodes.

### Bug: with a wide code and one silent rack, a plan for 45,000 objects takes 8 minutes
**Input.** 600 nodes in 30 racks, one of which is silent. Each object needs 20 of its 30 fragments and
has one in each rack. It's laid out to survive 10 failures, so that's the target. This Python makes it:

    import os, random
    os.makedirs("tmp/w/l", exist_ok=True); os.chdir("tmp/w"); random.seed(1)
    T, W, N = "2027-01-07T09:00:00Z", "2027-01-01T00:00:00Z", 45000
    open("nodes", "w").writelines(f"n{n}\tr{n // 20}\n" for n in range(600))
    c, held = [], [[] for n in range(600)]
    for o in range(N):
        at = [20 * r + random.randrange(20) for r in random.sample(range(30), 30)]
        c.append(f"o{o:05}\t1\t20\t{W}\t" + "\t".join(f"n{n}" for n in at) + "\n")
        for i, n in enumerate(at): held[n].append(f"o{o:05}\t1\t{i}\t{W}\n")
    def save(path, head, rows): open(path, "w").writelines([f"{head}\t{T}\n", *rows, f"end\t{len(rows)}\n"])
    save("catalog", "catalog", c)
    for n in range(20, 600): save(f"l/n{n}.list", f"listing\tn{n}", held[n])

Then run:

    tmp/main --catalog tmp/w/catalog --nodes tmp/w/nodes --listings tmp/w/l --out tmp/w/o --target 10 --plan

**Right answer.** The same plan, in seconds. The plan's ticket (fd881f2) says that "plans of a million
steps on 600 nodes are ordinary", and README.md gives 2 to 11 seconds for a million copies. It does warn
that a step can be slow if it tangles a very wide object. But this input has no duplicates, one silent
rack makes every object slow, and the answers aren't hard: a Python script made for this layout got the
same `survives_after` in 8 seconds, for the 99.9% of the steps that it covers.

**What it did.** It wrote 1,145,013 steps in 7 min 53 s, and in 8 min 27 s on a second run. Without
`--plan` it takes 0.6 s. At that rate 2 million objects would take six hours, with no new queue until
the end. `--max-per-node 1` is no quicker. On smaller samples of the same layout, a million steps came
to 14 s for a code of 10 of 14, 32 s for 8 of 16, 70 s for 10 of 20, and 18 minutes for 16 of 32.

### For the owner to decide
Each of these was seen, and follows the rules as written. The first two could lose data.

9. **Should the live catalog be asked before a removal, as it is before a repair?** `old` is renamed
   `new` between the dump and the listings, and its fragments keep their times. Every copy of `new` is
   called `uncataloged`, and README.md's one safeguard, checking `written`, would pass.
10. **Should `uncommitted` copies have a cap too?** A dump from a replica that's hours behind has x's
    generation 1, which is still on disk. All of generation 2, the live one, written three hours before,
    is called abandoned, even with `--max-uncataloged 0`.
11. **Should a missing replica be replaced?** x has one fragment, on `a1,b1,c1`, and c1 has lost it. With
    `--target 2` and free nodes in two more racks, it gets no step. As three fragments of which one is
    needed, it's repaired.
12. **Should the plan reach a target that can be reached?** x needs 2 of `a1 b1 c1`, with spare nodes in
    those three racks. With `--target 2` it gets no step, though copies to b2, c2 and a2 would do. With
    6 of 9 in nine racks, one silent, and `--target 3`, a tenth of the objects are left under.
13. **Should a silent rack nearly double what's stored?** The bug's plan adds 25 copies to each object's
    30, for one more rack failure. If the rack comes back, none of those is ever called abandoned.
14. **Should a copy that's dated 2099 stop repairs?** One such fragment of a later generation marks x
    `newer-generation`. Its loss is shown as unknown and gets no step. The stray copy isn't abandoned
    either, so unlike question 5, this doesn't pass by the next night.
15. **Should a node ever take a second fragment?** With six fragments on three nodes, a lost one isn't
    rebuilt, even on the node that the catalog names for it.
16. **Should a report say which dump it's from?** A run on five-day-old input replaced today's queue with
    an empty one, and exited with 0. Only the printed summary has the date.
