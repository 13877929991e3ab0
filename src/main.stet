// reconcile --catalog FILE --nodes FILE --listings FOLDER --out FOLDER
import cli
import file_changes { Writer, save_by_writer }
import io
import system
import ./backlog { Backlog }
import ./cluster { Entry, Margin, Timing }
import ./formats
import ./lines { BadInput }
import ./merge { Merge }
import ./plan { limit_plan, plan_repairs, sort_plans }
import ./rank_sorter { RankSorter }
import ./reconcile { Percent, reconcile }
import ./repairs { Assessment }
import ./report
import ./steps { Endangered, StepLimit }

// Reconciles a storage catalog with its nodes' disk listings. Writes a repair queue, repairs.tsv,
// and a list of fragments that are safe to remove, abandoned.tsv. It removes no fragment itself.
data Options {
  catalog: cli.File,     // the catalog dump
  nodes: cli.File,       // each node and its rack
  listings: cli.File,    // the folder that has NODE.list for each node that answered
  out: cli.File,         // the folder to write in
  grace: Margin = 1h,    // the longest from writing a fragment until the catalog has it
  skew: Margin = 1m,     // the most by which a node's clock and the catalog's differ
  window: Margin = 12h,  // how far from the dump a time can be, and still be believed
  target: Size = 1,      // also queue whole objects that can't survive N rack failures
  // refuse to abandon more than this share of the listed copies as uncataloged
  max_uncataloged: Percent = 20,
  // also write the steps that would repair the queue to plan.tsv, which is otherwise removed
  plan: Bool,
  // with --plan, put off the steps that would write to a node after its first N
  max_per_node: StepLimit?,
} where plan or max_per_node is none, "--max-per-node needs --plan"

Options is cli.Cli {
  listings as "--listings FOLDER",
  out as "--out FOLDER",
  max_uncataloged as "--max-uncataloged PERCENT"
}

data ReportPaths { repairs: Path, abandoned: Path, plan: Path }

type OutputIsInput {}

// A report is only written by a save, which leaves the old file unless all of the new one is there.
claim never uses files except [
  files.read,
  save_by_writer,
  Writer.add,
  Writer.sync,
  io.make_folders,
  io.lock,
  file_changes.remove_temps,
  RankSorter.new,
  RankSorter.add,
  Backlog.new,
  Backlog.add,
  Backlog.each,
  io.remove,
]

claim never uses io.remove except [save_report]

fn run(options: Options) {
  // The rules get the dump's own time, and the user's margins, target and share.
  claim before reconcile(merge, timing, target, max_uncataloged, _, _, _) {
    (timing.dump_began, timing.grace, timing.skew, target, max_uncataloged)
      == (merge.dump_began, options.grace, options.skew, options.target, options.max_uncataloged)
  }

  claim before reconcile(merge, _, _, _, _, _, _) { merge.window == options.window }

  // The queue isn't written, and the run doesn't succeed, unless all of the input has been read.
  claim before write_sorted(_, _, _) { reconcile returned _ }
  claim if succeeds { reconcile returned _ and write_sorted returned _ }

  // Nor is any file replaced, which is a save's last step, until then.
  claim before Disk.publish { reconcile returned _ and write_sorted returned _ }

  // No report is written unless some listing's header is within the window.
  claim before Disk.publish {
    last formats.parse_catalog_header(_) returned dump_began
      and any formats.parse_listing_header(_, _) returned began {
        dump_began - options.window <= began <= dump_began + options.window
      }
  }

  out = options.out.path()
  paths = ReportPaths {
    repairs: "{out}/repairs.tsv",
    abandoned: "{out}/abandoned.tsv",
    plan: "{out}/plan.tsv",
  }

  for input in [options.catalog.path(), options.nodes.path()] {
    for output in [paths.repairs, paths.abandoned, paths.plan] {
      if io.is_same_file(input, output) { fail OutputIsInput {} }
    }
  }

  var merge = Merge.open(
    options.catalog.path(),
    options.nodes.path(),
    options.listings.path(),
    options.window,
  )

  // The lock keeps two runs from leaving one file each.
  io.make_folders(out)
  _lock = io.lock("{out}/")
  _ = file_changes.remove_temps(out)

  summary = save_report(options, edit merge, paths)
  io.with_stdout(write => write(summary))
}

// Replaces the last report, and returns the summary.
//
// A save replaces its file as it ends, and all of the writing is done in the innermost one. So
// nothing changes until every file is on the disk, and then they change in the order numbered here.
// The queue is last, so that a new one never stands beside an old plan or abandoned list.
fn save_report(options: Options, edit merge: Merge, paths: ReportPaths) -> Text {
  proved require merge.is_in_step()

  // With --plan, no file is replaced until the plan has been written too.
  claim before Disk.publish {
    if options.plan { write_plan returned _ }
  }

  claim if succeeds and options.plan { write_plan returned _ }

  // Without it, the old plan goes, unless the run is refused or has no room for the other files.
  claim before io.remove(_, _) {
    not options.plan and write_repairs_and_abandoned returned _ and save_by_writer returned _
  }

  claim if succeeds and not options.plan { io.remove returned _ }

  var summary = ""
  save_by_writer(paths.repairs, repairs_file => {
    if options.plan {
      var backlog = Backlog(options.out.path())
      save_by_writer(paths.plan, plan_file => {
        save_by_writer(paths.abandoned, abandoned_file => {
          invariant merge.is_in_step()

          summary = write_repairs_and_abandoned(
            options,
            edit merge,
            edit repairs_file,
            edit abandoned_file,
            (name, entry, assessment) => backlog.add(Endangered(name, entry, assessment)),
          )
          summary += write_plan(options, merge, edit backlog, edit plan_file)
        })  // 1. abandoned.tsv is replaced.
      })  // 2. plan.tsv is replaced.
    } else {
      save_by_writer(paths.abandoned, abandoned_file => {
        invariant merge.is_in_step()

        summary = write_repairs_and_abandoned(
          options,
          edit merge,
          edit repairs_file,
          edit abandoned_file,
          (_, _, _) => {},
        )
      })  // 1. abandoned.tsv is replaced.

      io.remove(paths.plan)  // 2. plan.tsv is removed.
    }
  })  // 3. repairs.tsv is replaced.

  summary
}

// Reads all of the input, and returns the summary's lines, apart from those about the plan.
fn write_repairs_and_abandoned(
  options: Options,
  edit merge: Merge,
  edit repairs_file: Writer,
  edit abandoned_file: Writer,
  on_queued: fn([u8], Entry, Assessment) fails io.Error,
) -> Text {
  proved require merge.is_in_step()
  claim if succeeds { merge.is_in_step() and merge.is_finished() }

  // The queue that's written is the one that was filled.
  claim before write_sorted(_, queue, _) {
    last reconcile(_, _, _, _, filled, _, _) returned _ and queue.added == filled.added
  }

  timing = Timing { dump_began: merge.dump_began, grace: options.grace, skew: options.skew }
  var queue = RankSorter(options.out.path())
  abandoned_file.add(report.abandoned_header)
  summary = reconcile(
    edit merge,
    timing,
    options.target,
    options.max_uncataloged,
    edit queue,
    line => abandoned_file.add(line),
    on_queued,
  )
  write_sorted(report.repairs_header, queue, edit repairs_file)
  summary.text(merge.nodes(), merge.answers)
}

// Returns the summary's lines about the plan.
fn write_plan(options: Options, merge: Merge, edit backlog: Backlog, edit file: Writer) -> Text {
  proved require merge.is_in_step() and merge.is_finished()

  // A step only writes to a node whose listing was read as far as its end line.
  claim before report.plan_line(_, step, _) { merge.is_fully_listed(step.to) }

  // The limit is the user's.
  claim before limit_plan(_, _, _, limit, _) { options.max_per_node == limit }

  // The lines that are written are those that were planned.
  claim before write_sorted(_, written, _) {
    if options.max_per_node is none {
      last plan_repairs(_, _, _, filled) returned _ and written.added == filled.added
    } else {
      last limit_plan(_, _, _, _, filled) returned _ and written.added == filled.added
    }
  }

  var lines = RankSorter(options.out.path())
  summary = if options.max_per_node is some(limit) {
    plans = sort_plans(edit backlog, merge.nodes(), options.target, options.out.path())
    limit_plan(plans, merge.nodes(), options.target, limit, edit lines)
  } else {
    plan_repairs(edit backlog, merge.nodes(), options.target, edit lines)
  }

  write_sorted(report.plan_header, lines, edit file)
  summary.text()
}

// Writes all of repairs.tsv or plan.tsv.
fn write_sorted(header: Str, lines: RankSorter, edit file: Writer) {
  claim if succeeds {
    RankSorter.write_to returned _ and RankSorter.write_to.calls.size == 1
  }

  // Nothing is left in a buffer, where it might yet fail to fit on the disk.
  claim if succeeds {
    after Writer.add(_, _) returned _ { Writer.sync returned _ }
  }

  file.add(header)
  lines.write_to(piece => file.add(piece))
  file.sync()
}

fn main() -> u8 {
  options = cli.read<Options>("reconcile") catch e { return cli.report(e) }
  run(options) catch e {
    return match e {
      BadInput(bad) => io.report(1, "reconcile: {system.unquoted_line(bad.message)}")
      OutputIsInput(_) => cli.report(cli.invalid("reconcile", "--out would overwrite an input"))
      io.Error(error) => io.report(3, "reconcile: {error}")
    }
  }

  0
}
