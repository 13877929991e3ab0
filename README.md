# Fragments Against the Catalog

`reconcile` checks a storage service's catalog against what its disks really hold, while writes go
on. It tells you which objects most need repair, which stored pieces are safe to remove and, if you
ask, how to do the repairs. It only writes a report, and never repairs or removes anything stored.

## The words it uses
- The service stores each **object** as several numbered **fragments**, and any NEEDED different ones
  can rebuild it. A fragment's number is its **index**.
- A **copy** is one fragment on one **node**, which is a machine. Nodes are grouped in **racks**, and
  a rack's nodes can all fail together. Several copies of one fragment count once toward rebuilding.
- Overwriting an object makes a new **generation** of it. Different generations never count together.
- The **catalog** has each object's **current** generation, and the nodes that should have each of
  its fragments. The **dump** is the catalog written to a file.
- A **listing** is a file in which one node says what copies it has. A node that gave none is
  **silent**, and the copies that it should have are **unknown** rather than lost.
- A copy is **too new** if it was placed too late for its node's listing to show it. The catalog's
  word is taken for it. A copy that a listing should show, and doesn't, is **missing**.
- A fragment is **lost** if it has no copy that's listed, unknown or too new.
- A copy is **abandoned** if the input shows that nothing needs it any more.
- The **queue** lists the objects that need repair. The **target** is how many rack failures each
  object should survive, which is one unless you say otherwise.

## Try it
Build the command with `stet build -o tmp/reconcile`. The cluster in example/ has five nodes in four
racks, and five objects that each need two of their three fragments.

```console
$ tmp/reconcile --catalog example/catalog.tsv --nodes example/nodes.tsv --listings example/listings --out tmp/report
dump began: 2027-01-07T09:00:00.000Z
oldest listing began: 2027-01-07T08:30:00.000Z
nodes fully listed: 4 of 5
  silent: d1
objects queued: 3 of 5
  beyond repair: 1
  rebuildable only if unknown copies exist: 0
fragments lost: 2
copies unknown: 1
copies too new for their listing: 1
copies abandoned: 2
copies unused, but not safe to remove: 2
$ cat tmp/report/repairs.tsv
survives  at_best  spare  object       generation  lost  unknown  missing    too_new  notes
-1        -1       -1     thesis.pdf   3           1,2   -        1@b1,2@c1  -        -
0         0        1      crowded.zip  1           -     -        -          -        -
0         1        0      cat.jpg      1           -     2@d1     -          -        -
$ cat tmp/report/abandoned.tsv
node  object       generation  index  written                   reason
a1    budget.xls   1           0      2027-01-02T08:00:00.000Z  superseded
a2    deleted.tmp  1           0      2027-01-02T08:00:00.000Z  uncataloged
```

repairs.tsv is the queue, and the object that `survives` the fewest rack failures comes first.
- thesis.pdf is beyond repair: -1 means that it can't be rebuilt, even `at_best`. It has lost
  fragments 1 and 2, which b1 and c1 should have had.
- crowded.zip is whole, but two of its fragments are in one rack, so one failure could destroy it.
- cat.jpg has fragment 2 on d1, which is silent. It only survives a failure if that copy is there.

The other two objects are healthy. One of fresh.log's copies was too new for a2's listing to show.

abandoned.tsv has a copy from an old generation of budget.xls, and one of deleted.tmp, which isn't in
the catalog. Two other unused copies aren't safe to remove. upload.mp4 was written after the dump
began, and an old generation of thesis.pdf is kept because the current one can't be rebuilt.

Add `--plan` to get the steps that would repair the queue:

```console
$ tmp/reconcile --catalog example/catalog.tsv --nodes example/nodes.tsv --listings example/listings --out tmp/report --plan | tail -n 4
rebuilds planned: 1
copies planned: 1
fragments left lost: 2
objects left under the target: 1
$ cat tmp/report/plan.tsv
object       generation  index  action   from       to  survives_after
crowded.zip  1           0      copy     0@a1       c1  1
cat.jpg      1           2      rebuild  0@a1,1@b1  c1  1
```

The first step copies crowded.zip's fragment 0 from a1 to c1. The second rebuilds cat.jpg's fragment 2
on c1, from its other two. Each object then survives one rack failure, and thesis.pdf is left as it
is. If a node should only take one step, the second is put off:

```console
$ tmp/reconcile --catalog example/catalog.tsv --nodes example/nodes.tsv --listings example/listings --out tmp/report --plan --max-per-node 1 | tail -n 5
rebuilds planned: 0
copies planned: 1
fragments left lost: 2
objects left under the target: 2
steps put off: 1
```

## Before you rely on a report
**Begin the dump after the last listing ends,** and within `--window` of when the first began. An
object that's deleted or moved between the dump and a later listing looks damaged. In a simulated
cluster, dumping last took the false alarms at the head of the queue from 137 to none.

**Raise `--grace` if an upload can take more than an hour** to reach the catalog. Otherwise its
copies can be called abandoned.

**Some wrong input is still believed.**
- A wrong catalog is believed if it stays under `--max-uncataloged`. The copies that it leaves out
  can be called abandoned.
- A wrong time is believed if it's within the window. It can hide a loss, or get an upload called
  abandoned.
- A listed copy's time is believed however late it is, so one stray copy of a later generation that's
  dated 2099 shows its object's losses as unknown, stops its repairs and isn't abandoned, on every run.
- A misspelled rack counts as another rack, so `survives` can be too high.

**Ask the live catalog before any removal.** A node may also have changed since its listing, so remove
a copy only if it still has the time in `written`. The input can't settle these three things:
- An object that's renamed after the dump can have its live copies called abandoned.
- So can one that's dumped from a lagging replica.
- Generations have to keep rising when a name is deleted and made again. Otherwise the deleted
  object's copies can be taken for the new one's.

**Ask the live catalog before you repair an object,** or carry out a step of the plan.
- An object that was deleted or moved after the dump looks damaged, and so does one whose overwrite
  no listing shows.
- An object can also look safer than it is, in the queue and in the plan. The input can't show a move
  made after the dump, or an old copy that's removed later than the move's time plus `--skew`. A copy
  that was listed before it went may then still be counted.

**The plan can do too little, or too much.**
- It doesn't replace a missing copy of a fragment that still has copies in two racks, even if that
  leaves the object under the target.
- It can leave an object under a target that other steps would have reached.
- One silent rack can make it nearly double what's stored, as when it adds 25 copies to an object's
  30, and none of those is called abandoned if the rack comes back.

**Check that the files belong together.** A successful run without `--plan` removes plan.tsv. A run
that dies or fails while it's replacing the files can leave a new abandoned list or plan beside the
old queue.

## Options
Every run needs the first four.

| Option | Default | Meaning |
|-|-|-|
| `--catalog FILE` | | The catalog's dump. |
| `--nodes FILE` | | The nodes file, which gives each node's rack. |
| `--listings FOLDER` | | The folder that has the nodes' listings. |
| `--out FOLDER` | | The folder to write the report in. |
| `--grace TIME` | `1h` | The longest from writing a fragment until the catalog has it. |
| `--skew TIME` | `1m` | The most by which a node's clock and the catalog's differ. |
| `--window TIME` | `12h` | How long before or after the dump began a listing can begin, and how long after it the catalog's times can be. Exactly that long passes, and the skew isn't added. |
| `--target N` | `1` | An object that has all of its copies is still queued if it can't survive N rack failures. |
| `--max-uncataloged PERCENT` | `20` | The run is refused if more than this share of the listed copies would be abandoned as `uncataloged`. It's a whole number from 0 to 100. |
| `--plan` | off | Also write plan.tsv, which is otherwise removed. |
| `--max-per-node N` | no limit | Cut the plan down so that at most N steps write to each node, serving the most endangered objects first. N is a whole number, 1 or more, and it needs `--plan`. |

The command exits with 0 when the report is written, whatever that says. It exits with 1 for input
that's bad or refused, and then prints no summary and leaves the last report as it was. It exits with
2 for a bad command line, and with 3 if it can't read or write.

## Input
In every file, fields are separated by one tab. Times are RFC 3339, as in `2027-01-07T09:00:00Z`.
An object's name is any bytes but a tab or a newline. Generations are numbers that rise with each
overwrite, and when a name is deleted and made again.

**The nodes file** has `NODE RACK` for every node, including those that didn't answer. A node's name
has letters, digits and `. _ : -`. Racks are the same only if they're spelled the same, so a rack's
name has to be printable ASCII (bytes 20 to 7E in hex), with no space at either end. The file has no
end line, but its last line has to end with a newline.

**The catalog** has one line for each object, sorted by the bytes of its name:

    catalog  TIME-THE-DUMP-BEGAN
    OBJECT   GENERATION  NEEDED  WRITTEN  FRAGMENT-0  FRAGMENT-1  …
    end      NUMBER-OF-OBJECTS

Any NEEDED different fragments rebuild the object, and all were in place by the time WRITTEN. A
fragment's field names its nodes: `n1`, `n1,n7`, or `-` for none. For a copy that a repair or a move
placed later, write `n7@TIME`. A node that's named twice in one field is one copy, which is reported
where it was first named. It has the latest of its times, and a bare name's is WRITTEN.

**A listing** is the file `NODE.list` in the listings folder, and is sorted in the same way:

    listing  NODE  TIME-THE-LISTING-BEGAN
    OBJECT   GENERATION  INDEX  WRITTEN
    end      NUMBER-OF-FRAGMENT-LINES

Lines of one listing with the same object, generation and index are one copy, adjacent or not. It's
reported where it first came, with the latest of its times. Only the end line counts it more than once.

The end line, with its newline, shows that a file is whole. A catalog without it is refused. A node
with no listing is silent, and one whose listing stops early is silent from its last object on.

A listing that began outside the window is *set aside*. Nothing past its header is checked or
counted, and its node is silent, as if it had no listing. The summary says `set aside: NODE`.

The run is refused if no listing has a whole header, if all that have one are set aside, or if
the catalog has a WRITTEN or an `@TIME` that's after the window. No answer depends on the clock of
the machine that runs the command.

## Output
All of the files are written in full before any is replaced, so running out of room for them leaves
the last report as it was. abandoned.tsv is replaced first, then plan.tsv is replaced or removed, and
repairs.tsv comes last. So a new queue never has an old list or plan beside it.

### The summary
The summary is printed, and its counts cover every object, whether or not it's queued.

| Line | What it gives |
|-|-|
| `dump began` | The time in the catalog's header. |
| `oldest listing began` | The earliest start of a listing, apart from those that are set aside or have only a header. The line is left out if there's none. |
| `nodes fully listed` | The nodes whose listings were read to the end line. Each other node is named below, as `silent` (it has no listing, or one that stops before its first record), `stopped early` or `set aside`. |
| `objects queued` | The objects in repairs.tsv, out of all those in the catalog. |
| `beyond repair` | The objects that can't be rebuilt even if every unknown copy exists. |
| `rebuildable only if unknown copies exist` | The other objects that the listed and too new copies can't rebuild. |
| `fragments lost` | The lost fragments of current generations. |
| `copies unknown` | The copies that are unknown for any of the reasons in repairs.tsv's `unknown` column. |
| `copies too new for their listing` | The copies that weren't listed, and count on the catalog's word. |
| `copies abandoned` | The copies in abandoned.tsv. |
| `copies unused, but not safe to remove` | The other listed copies that aren't of any fragment in the catalog. They're held back from abandoned.tsv, or have an index that the current generation doesn't. |
| `rebuilds planned`, `copies planned` | With `--plan`, the steps of each kind in plan.tsv. |
| `fragments left lost`, `objects left under the target` | With `--plan`, what remains after all of plan.tsv, including objects with no steps. |
| `steps put off` | With `--max-per-node`, the steps that were left out of plan.tsv, even if that's 0. |

### repairs.tsv
The queue has each object that has a lost fragment or an unknown, missing or unrecorded copy,
or is under the target. It's sorted by its first four columns. A copy is written as `INDEX@NODE`.

A listed copy of the current generation is *possibly moved* if the catalog doesn't name its node for
that fragment, and has a copy of the fragment whose time (`@TIME`, or else WRITTEN) plus the skew is
at or after the start of that node's listing, finished or not. It's counted as unknown and not as
listed, but doesn't by itself queue an object.

| Column | Meaning |
|-|-|
| `survives` | The object can be rebuilt after any this many racks fail, counting the copies that were listed or are too new. -1 means that those can't rebuild it now. |
| `at_best` | The same, if every unknown copy exists. -1 means that it's beyond repair. |
| `spare` | How many different fragments were listed or are too new, less NEEDED. |
| `lost` | Fragments with no copy that's listed, unknown or too new. |
| `unknown` | Copies on a silent node, or that an overwrite since the dump may have removed. A fragment's possibly moved copies come after those, in the nodes file's order. |
| `missing` | Copies that aren't where the catalog says. The fragment may have another. |
| `too_new` | Copies that were placed too late for their node's listing. The catalog's word is taken for them. |
| `notes` | `newer-generation`: the object may have been overwritten since the dump. `lower-bound`: its duplicates were too tangled to search in some 50 ms, so it may survive more than the two numbers say. `unrecorded`: the catalog has `-` for a fragment that a node listed. That copy counts, but readers can't find it. |

### abandoned.tsv
This list has the copies of objects that the catalog doesn't have (`uncataloged`), of earlier
generations (`superseded`), and of later ones that never reached it (`uncommitted`). A generation is
held back if any copy of it was written after the dump began, or within the grace and the skew before
that. All of a cataloged object's generations are held back unless NEEDED different fragments of the
current one were each listed by a node that the catalog names for that fragment.

### plan.tsv
The plan has a line for each step, which adds one copy of a fragment. Objects come in the queue's
order, and their steps in the order planned. A *counted* copy is one that counts toward `survives`. A
step's new copy is counted from then on, but is never a source.

An object gets no steps if its `survives` is -1 or it's marked `newer-generation`. Otherwise each
fragment gets one at most, and is passed over if it has no destination:
1. Every lost fragment is rebuilt, by index.
2. While the object is under the target, fragments that have only unknown copies are rebuilt, by index.
3. While it's still under, *confined* fragments are copied, which are those whose counted copies are
   all in one rack. Next is the one whose rack now has the most of them, and on a tie the lowest index.

Steps from 2 and 3 are only kept up to the last that raised `survives`.

| Column | Meaning |
|-|-|
| `action` | `rebuild` or `copy`. |
| `from` | A copy reads its own fragment, and a rebuild reads the NEEDED lowest indexes that had a counted copy before any step. Each is read from the first such node in the nodes file. |
| `to` | A fully listed node with no counted or unknown copy of the object, in a rack with no counted copy of this fragment. It prefers the rack with fewest counted copies of the object, then the rack with fewest unknown ones, then the node that's the destination of fewest kept steps so far in the catalog's order, then the first in the nodes file. |
| `survives_after` | The object's `survives` once this step and its earlier ones are done. It has the same limits, and it isn't marked when it's only a lower bound. |

With `--max-per-node N`, the plan is first worked out as above. Then, from the top down, a step is
*put off* if N steps above it have stayed and write to the same node. Rebuilds and copies count alike,
and reading from a node doesn't count. A step that's put off is left out of plan.tsv, and isn't sent
to another node, since the next run will plan that repair again. The others stay, in order, whether or
not they finish their object's repair.

`survives_after` and the summary's four lines about the plan count only the steps that stay, so a
step can show a lower `survives_after` than it would without the limit.

## Size
Memory doesn't grow with the number of objects, since a long queue is sorted through a scratch file
in the output folder. 3 million objects on 2,250 nodes (2.3 GB of input, with every object queued)
took 17 seconds and 310 MB. All of the listings are open at once, so `ulimit -Hn` has to allow that.

`--plan` takes two more scratch files there, for the queued objects and for sorting their steps. On
600 nodes, a million rebuilds took 2 seconds, and 15 million took 30 seconds and 116 MB, which is the
same memory as without `--plan`. A million copies took 2 to 20 seconds. For example, 45,000 objects
that need 20 of 30 fragments, with one of their 30 racks silent, took 15 seconds for 1.1 million steps.
Each step is judged as an object is. That's quick while duplicates tie each rack to only one or two
others, but a step for a very wide object that's more tangled can take the whole 50 ms.

`--max-per-node` takes one more scratch file, for sorting the whole plan, and searches each step that
stays a second time. With 15 million steps, it added no time when half were put off, and a fifth when
none were. It took no more memory.

## What's proved
The proofs run from the records that were read to the lines that are queued or called abandoned,
and from an object that the planner is given to its steps. They take the input's word for where
copies are. They don't rule out a panic, or show that good input is accepted.

**Merging**
- Each object comes once, in order, with the catalog's entry for it, every copy that was listed under
  its name, and no other. No record is skipped. A copy that's listed again comes once, with the latest
  of its times.
- A node is silent for an object just when its listing wasn't read past that object, to a later one
  or to its end line. Merging changes no node's rack.
- Racks are only told apart by names that are printable ASCII, with no space at either end.
- A listing is set aside just when its header's time is outside the window. Nothing past that header
  is refused, and the listing adds no copy, and leaves its node silent, as a missing one does.
- No file is replaced unless some listing's header is within the window. No cataloged copy is
  judged by a time after the window.
- No file is replaced, and the run doesn't succeed, unless the catalog closed with an end line
  that counts all of its records, and no line was refused.

**Abandoned copies**
- A fragment written after the dump began is never called abandoned. Nor is one of the current
  generation.
- Nothing of a cataloged object is called abandoned unless NEEDED different fragments of its current
  generation were each listed by a node that the catalog names for that fragment.
- Every other copy is abandoned just when no copy of its generation was written after the dump began,
  or within the grace and the skew before that.
- A copy that the catalog doesn't name never gets another copy of its object called abandoned.
- No copy is called abandoned twice.

**Lost and unknown fragments**
- A node that the catalog names twice for a fragment isn't read as two copies.
- A fragment that the catalog puts on a silent node is never lost. That copy is unknown, unless the
  node listed it before it stopped. A possibly moved copy keeps its fragment from being lost too.
- An object may have been overwritten just when a later generation has a copy that was written after
  the dump began, or within the grace and the skew before that. Each cataloged copy that wasn't
  listed is then unknown, and a fragment is lost only if neither the catalog nor a listing has a copy.
- Otherwise a fragment is lost just when nobody listed it, and each node that should have it was
  listed more than the skew after it was placed there.

**The queue**
- An object is called rebuildable just when enough different fragments of its current generation
  were listed or are too new. Duplicates count once. Other generations and possibly moved copies
  don't count.
- `survives` is never too high: whichever racks fail, up to that many, enough of those fragments are
  left. The same holds for `at_best`, with the unknown copies. Unless the object is marked
  `lower-bound`, both are exact.
- An object is queued if it's under the target, has lost a fragment, or has a copy that's missing or
  is unknown on a silent node. If every fragment has a node in the catalog, and each of those copies
  was listed or is too new, the object is queued just when it's under the target, whatever other
  copies were listed. No object is queued twice.
- An object is marked `unrecorded` just when a node listed a fragment of its current generation that
  has no node in the catalog, and it's then queued.
- The queue keeps each line once, under its own rank and in the order of the objects. Every rank is
  written out once, in order of `survives`, `at_best` and `spare`.

**The plan**
- `survives_after` is never too high: once a step and the object's earlier ones are done, whichever
  racks fail, up to that many, enough different fragments are left.
- A step reads only copies of the current generation that were listed in place or are too new. A copy
  reads its own fragment, and a rebuild reads NEEDED different ones.
- A step writes to a node whose listing was read to its end line, and which has no counted or unknown
  copy of the object, even from an earlier step.
- An object whose `survives` is -1, or that's marked `newer-generation`, gets no steps. Any other has
  a step for each lost fragment, unless the plan leaves a counted or unknown copy of it on every
  fully listed node. That's before any step is put off.
- With `--max-per-node N`, no more than N of the steps that stay write to one node, and no other step
  gets a line. The rules above on `survives_after` and on what a step reads still hold when only the
  steps that stay are done.
- Given one object's steps and a limit, a step is put off just when its node is full, and the others
  keep their order, fragments and destinations.
- No file is replaced until the plan has been written. An old plan is only removed once all of the
  input has been accepted, and the other two files have been written.

## What's checked on every run
- Each file has to be sorted, its lines well formed and its end line's count right, and no object can
  be in the catalog twice. The proofs about merging rest on those checks.
- No report is written if the share of listed copies that's called uncataloged is over
  `--max-uncataloged`.
- With `--max-per-node`, each step that stays has its destination checked again, and the run panics
  if that node can't take it.

## What's only tested
- **Reading the input** is only tested. That covers finding each node's listing, splitting a file
  into lines, and what a line's fields mean, including the nodes' racks and the headers' times. It
  also covers refusing a nodes file that's cut short, a line with a bad rack name, and a line of the
  catalog with a time after the window.
- For **repeated copies**, it's only tested that one that's listed again stays where it first came,
  and that one that the catalog names twice gets the right time and place in the report.
- **Writing the output** is only tested. That covers the summary, the text of each line, copying a
  rank's lines out of memory and the scratch file, passing the lines to their files, and the order in
  which the files are replaced.
- In **planning**, it's only tested that every queued object reaches the planner unchanged, which steps
  are added and kept to reach the target, which source and destination are preferred, and that
  `survives_after` isn't too low.
- In **plan.tsv**, it's only tested that each step that stays has one line, and that the lines are in
  order. So is applying the limit to all of each object's steps, in the queue's order, and with N
  rather than a lower number.
- It's only tested that neither `--plan` nor `--max-per-node` changes anything in the other two files.
- So is how long a run takes, that the search seldom gives up with `lower-bound`, and that the rules
  are true to a real cluster.

The tests compare all three files and the summary with a plain model that tries every set of racks,
and the report with what really happened in clusters that are rebalanced, or have objects uploaded,
overwritten and deleted, while they're listed. They carry out the plan in the rebalanced ones. They
also fill the disk, kill the command and cut its power as it writes, and check that the files are
replaced as described under Output.

A module's own tests are beside it in src/. The whole command's are in src/tests/, with a file for each
subject, and their helpers and the model are in src/tests/support/. The scripts in test/ run the built
program on large input, and on this page's example.
