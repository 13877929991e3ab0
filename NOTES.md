# Notes

## Open question
Does rule 18 reach `--max-uncataloged`? Every listed copy counts in that share's total, so copies that the catalog doesn't name can bring a run under the cap, and its list is then written. They never put a copy on that list, so they're still counted.

## Rules that must always hold
1. A fragment written after the catalog dump began is never called abandoned.
2. Nothing that an object may still need is called abandoned: no fragment of its current generation, and none at all while that generation can't be rebuilt.
3. Duplicate copies of one fragment count once toward rebuilding, and different generations never count together.
4. Fragments on a silent node are reported as unknown and never as lost.
5. The queue never says that an object would survive more rack failures than it would, and the object that survives fewest comes first. The limit is that the input can't show a move made after the dump, or an old copy that's removed later than the move's time plus the skew.
6. A damaged or unfinished catalog dump never produces a report, and a report is never left half written. The limit is that a run may die or fail between replacing its files. That leaves a new abandoned list or plan beside the old queue, but a new queue never has an old list or an old plan beside it.
7. A copy that the dump shows may have been moved away never makes an object look safer, or gets anything removed. It only counts toward `at_best`, and keeps its fragment from being lost.
8. A harmless move doesn't put a healthy object in the queue.
9. An object with a missing copy, or one that's unknown on a silent node, is always queued.
10. No report calls more than the allowed share of the listed copies uncataloged.
11. When a listing is set aside, all of the files are just what they'd be without that listing.
12. A refused run leaves the last report as it was, including its plan.
13. No answer depends on this machine's clock.
14. Once a step and its object's earlier ones in plan.tsv are done, the object survives at least `survives_after` rack failures, within rule 5's limit.
15. Every step can be carried out: it reads only copies of the current generation that were listed in place or are too new, NEEDED different fragments for a rebuild, and writes to a fully listed node.
16. Neither `--plan` nor `--max-per-node` changes anything in repairs.tsv or abandoned.tsv.
17. With `--max-per-node N`, no node is the destination of more than N steps in plan.tsv.
18. A copy that the catalog doesn't name never gets another copy removed.
19. No report is written unless some listing's header is within the window.
20. No copy is in abandoned.tsv twice.

## Other rules
The owner has settled these five choices:
- A fragment written just *before* the dump began may belong to an upload that reached the catalog after the dump had passed it. It's held back for a grace period, one hour unless told otherwise.
- A stale generation isn't safe to remove while the current one can't be rebuilt, since it may be all that's left of the object.
- The fragments "on" a silent node are those that the catalog puts there. A copy that neither the catalog nor a listing mentions can't be known.
- A copy that was placed after its node was listed counts toward rebuilding, because the catalog's word is the later one. It never counts toward removing anything.
- An object that's deleted or moved after the dump looks the same as one that lost fragments. Whoever repairs it has to ask the live catalog first.

The rest:
- One malformed or unsorted line, or a wrong count on an end line, refuses the whole run, unless it's past the header of a listing that's set aside. To go on without that node, remove its listing.
- A node that the catalog names, or that has a `.list` file, has to be in the nodes file, however old that listing is. Other files in the listings folder are ignored.
- A last line with no newline is ignored in a listing, since it may be torn. So is the catalog's, which leaves the dump unfinished.
- A listing that has only its header is judged by that header. Outside the window it's set aside. Within it, its node is silent, but it's enough for rule 19.
- A listing that's a link has to point inside the listings folder, or the run exits with 3. If it points at nothing there, its node is silent.
- A copy of the current generation counts in the queue and the plan wherever it's found, unless it's possibly moved. It's never abandoned, even if it's surplus. One whose index the object doesn't have counts for nothing, and is kept.
- Times are kept to the microsecond, so compare abandoned.tsv's `written` with a copy's time at that precision.
- The summary is printed last. If that fails, the run exits with 3, although the report has been replaced.
- A run waits for any other that's writing in the same folder, and clears the temporary files that a killed one left there.
- A node whose listing stops early is never a destination, even for an object that its listing got past.
- A rack's confined fragments include those that were just rebuilt there, and those that were passed over, although neither can be copied.
- `survives_after` never goes down. If a search gives up with a lower number, the step shows the number from before it.
- A catalog or a nodes file that is the output folder's plan.tsv exits with 2 even without `--plan`, since that run would remove it.
- `--max-per-node` is read as a 64-bit integer, so a value of 2^63 or more exits with 2.
