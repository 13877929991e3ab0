# Notes

## Open questions about the spec
- Is a node that the catalog names twice for one fragment, as in `n1,n1@TIME`, one copy or two? For now each mention is judged by its own time, so the report and the totals may have it twice, even as both missing and too new. That errs toward queuing the object. It counts once toward rebuilding and toward `survives`.
- Should a catalog that disowns most of the cluster be refused? For now any finished dump is believed, so an empty one, or another cluster's, has every old copy called abandoned. The alternative is to refuse a run that would abandon more than some share of the copies, unless a flag allows it.
- Should a time in the future be refused? For now every time is believed. A header that's a year ahead has an upload in progress called abandoned, and a WRITTEN in 9999 makes lost copies too new, so their object leaves the queue. The alternative is to refuse a time that's later than this machine's clock plus the skew.
- Can a listing be too old? For now it's trusted however old it is, and the summary gives the oldest one's time. One that's left from an earlier run makes every later copy on its node too new, so a loss there is hidden, and the copies that it shows can get an older generation removed. The alternative is a greatest age, past which the node is silent.
- Should the nodes file have an end line too? For now it has none, and its last line needs no newline. A file that's cut off inside a rack's name, like one that misspells a rack, makes one rack into two, and `survives` can then be too high. An end line would catch the cut, but every nodes file would have to change.
- Should an object be queued if the catalog has `-` for a fragment that some node listed? For now that copy counts, so it isn't, although a reader that goes by the catalog can't find it. The alternative is to queue it with a note.
- Must the two files change in one step? For now they're replaced one after the other, with the limit in rule 6. The alternative is a new folder for each report, and a link to the latest.

## Rules that must always hold
1. A fragment written after the catalog dump began is never called abandoned.
2. Nothing that an object may still need is called abandoned: no fragment of its current generation, and none at all while that generation can't be rebuilt.
3. Duplicate copies of one fragment count once toward rebuilding, and different generations never count together.
4. Fragments on a silent node are reported as unknown and never as lost.
5. The queue never says that an object would survive more rack failures than it would, and the object that survives fewest comes first. The limit is that the input can't show a move made after the dump, or an old copy that's removed later than the move's time plus the skew.
6. A damaged or unfinished catalog dump never produces a report, and a report is never left half written. The limit is that a run may die or fail between replacing the two files. That leaves the new abandoned list beside the old queue, and never the reverse.
7. A copy that the dump shows may have been moved away never makes an object look safer, or gets anything removed. It only counts toward `at_best`, and keeps its fragment from being lost.
8. A harmless move doesn't put a healthy object in the queue.
9. An object with a missing copy, or one that's unknown on a silent node, is always queued.

## Other rules
The owner has settled these five choices:
- A fragment written just *before* the dump began may belong to an upload that reached the catalog after the dump had passed it. It's held back for a grace period, one hour unless told otherwise.
- A stale generation isn't safe to remove while the current one can't be rebuilt, since it may be all that's left of the object.
- The fragments "on" a silent node are those that the catalog puts there. A copy that neither the catalog nor a listing mentions can't be known.
- A copy that was placed after its node was listed counts toward rebuilding, because the catalog's word is the later one. It never counts toward removing anything.
- An object that's deleted or moved after the dump looks the same as one that lost fragments. Whoever repairs it has to ask the live catalog first.

The rest:
- One malformed or unsorted line, or a wrong count on an end line, refuses the whole run. To go on without that node, remove its listing.
- A node that the catalog names, or that has a `.list` file, has to be in the nodes file. Other files in the listings folder are ignored.
- A last line with no newline is ignored in a listing, since it may be torn. So is the catalog's, which leaves the dump unfinished.
- A listing that's a link has to point inside the listings folder, or the run exits with 3. If it points at nothing there, its node is silent.
- A copy of the current generation counts wherever it's found, unless it's possibly moved. It's never abandoned, even if it's surplus. One whose index the object doesn't have counts for nothing, and is kept.
- Times are kept to the microsecond, so compare abandoned.tsv's `written` with a copy's time at that precision.
- The summary is printed last. If that fails, the run exits with 3, although the report has been replaced.
- A run waits for any other that's writing in the same folder, and clears the temporary files that a killed one left there.
