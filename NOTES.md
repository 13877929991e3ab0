# Notes
README.md explains the words that are used here.

## Rules that must always hold
**Removals**

1. A fragment written after the catalog dump began is never called abandoned.
2. Nothing that an object may still need is called abandoned: no copy of its current generation, and none at all unless NEEDED different fragments of that generation were listed where the catalog names them. So a copy that's too new for its listing, that may have been moved away, or that the catalog doesn't name, never puts another copy on the list.
3. No report calls more than the allowed share of the listed copies uncataloged. Every listed copy counts in that total, whether or not the catalog names it.
4. No copy is in abandoned.tsv twice.

**The queue**

5. Duplicate copies of one fragment count once toward rebuilding, and different generations never count together.
6. Fragments on a silent node are reported as unknown and never as lost. Those are the ones that the catalog puts there, since a copy that neither it nor a listing mentions can't be known.
7. The queue never says that an object would survive more rack failures than it would, and the object that survives fewest comes first. So a copy that the dump shows may have been moved away only counts toward `at_best`, and keeps its fragment from being lost. The limit is that the input can't show a move made after the dump, or an old copy that's removed later than the move's time plus the skew.
8. An object with a missing copy, or one that's unknown on a silent node, is always queued. A harmless move doesn't put a healthy object in the queue.

**The plan**

9. Once a step and its object's earlier ones in plan.tsv are done, the object survives at least `survives_after` rack failures, within rule 7's limit.
10. Every step can be carried out. It reads only copies of the current generation that were listed in place or are too new, NEEDED different fragments for a rebuild. It writes to a fully listed node, so never to one whose listing stops early, even after that object.
11. With `--max-per-node N`, no node is the destination of more than N steps in plan.tsv.

**The whole run**

12. A report is never left half written, and a refused run leaves the last one as it was, including its plan. A run is always refused if its dump is damaged or unfinished, or if no listing's header is within the window. The limit is that a run may die or fail between replacing its files. That leaves a new abandoned list or plan beside the old queue, but a new queue never has an old list or an old plan beside it.
13. No answer depends on this machine's clock. When a listing is set aside, all of the files are just what they'd be without it. repairs.tsv and abandoned.tsv don't depend on `--plan` or `--max-per-node`.

## Other rules
- One malformed or unsorted line, or a wrong count on an end line, refuses the whole run, unless it's past the header of a listing that's set aside. To go on without that node, remove its listing.
- A node that the catalog names, or that has a `.list` file, has to be in the nodes file, however old that listing is. Other files in the listings folder are ignored.
- A last line with no newline is ignored in a listing, since it may be torn. So is the catalog's, which leaves the dump unfinished.
- A listing that has only its header is judged by that header. Outside the window it's set aside. Within it, its node is silent, but it's the header that rule 12 asks for.
- A listing that's a link has to point inside the listings folder, or the run exits with 3. If it points at nothing there, its node is silent.
- A copy of the current generation counts in the queue and the plan wherever it's found, unless it's possibly moved. One whose index the object doesn't have counts for nothing, and is kept.
- Times are kept to the microsecond, so compare abandoned.tsv's `written` with a copy's time at that precision.
- The summary is printed last. If that fails, the run exits with 3, although the report has been replaced.
- A run waits for any other that's writing in the same folder, and clears the temporary files that a killed one left there.
- A rack's confined fragments include those that were just rebuilt there, and those that were passed over, although neither can be copied.
- `survives_after` never goes down. If a search gives up with a lower number, the step shows the number from before it.
- A catalog or a nodes file that is one of the output folder's three files exits with 2. That holds for plan.tsv even without `--plan`, since that run would remove it.
- `--max-per-node` is read as a 64-bit integer, so a value of 2^63 or more exits with 2.
