// How the output files are replaced, when the disk fills, a run dies or two run at once.
import server/scenarios {
  check_all_or_nothing, check_concurrent, main_host, read_file, run_command, write_file,
}
import ./support/clusters { write_fields }
import ./support/machine {
  ReportFiles, any_share, catalog, command, nodes, report_in, rows, with_example,
}

// These options change all three of the example's files.
const other_plan = "--plan --target 0 --grace 200h"

// Nodes b1 and c1 lose all that they had, so the old generation of budget.xls, which the example
// calls abandoned, is no longer safe to remove. Node c1 also has 50 leftovers, which need
// `any_share`.
fn lose_budget() {
  leftovers = List.filled_by(50, number => "junk{number.zero_pad(2)} 1 0 OLD\n").join("")
  write_fields("in/b1.list", "listing b1 T09:20:00Z\nend 0\n")
  write_fields("in/c1.list", "listing c1 T09:10:00Z\n{leftovers}end 50\n")
}

// Leaves an old report in out/, and then changes the input. Returns that report, and the one that
// `new_options` would replace it with. Each file tells which of the two it belongs to.
fn old_and_new_reports(
  old_options: Str,
  new_options: Str,
  change_input: fn() = keep_input,
) -> (ReportFiles, ReportFiles) {
  expect run_command("{command} {old_options}").exit_code == 0
  change_input()
  expect run_command("{command.replace("--out out", "--out new")} {new_options}").exit_code == 0

  (before, after) = (report_in("out"), report_in("new"))
  expect before.0 != after.0 and before.1 != after.1
  expect (before.2 != after.2) == old_options.contains("--plan")
  (before, after)
}

fn keep_input() {}

test "an input is never overwritten" with scenarios {
  with_example(() => {
    write_file("out/repairs.tsv", catalog)
    result = run_command("--catalog out/repairs.tsv --nodes nodes --listings in --out out")
    expect result.exit_code == 2 and result.stderr.contains("would overwrite an input")
    expect read_file("out/repairs.tsv") == catalog.utf8()
  })
}

test "an input that's named plan.tsv is neither overwritten nor removed" with scenarios {
  (name, contents) = each(("catalog", catalog), ("nodes", nodes))
  with_example(() => {
    write_file("out/plan.tsv", contents)
    result = run_command(command.replace(" {name} ", " out/plan.tsv ") + each("", " --plan"))
    expect result.exit_code == 2 and result.stderr.contains("would overwrite an input")
    expect read_file("out/plan.tsv") == contents.utf8()
  })
}

test "a disk with room for only the queue leaves the last report as it was" with scenarios {
  with_example(() => {
    expect run_command(command).exit_code == 0
    before = (rows("repairs"), rows("abandoned"))

    lose_budget()
    main_host().edit_disk(disk => { disk.free_bytes = 1000 })
    expect run_command("{command} {any_share}").exit_code == 3
    expect (rows("repairs"), rows("abandoned")) == before
  })
}

test "however little room there is, a run replaces both files or neither" with scenarios {
  options = each(any_share, "{any_share} --grace 200h")  // Either file may be the longer one.
  with_example(() => {
    (before, after) = old_and_new_reports("", options, lose_budget)
    needed = (after.0 else "").size + (after.1 else "").size
    for room in 0..needed by 64 {
      main_host().edit_disk(disk => { disk.free_bytes = room })
      expect run_command("{command} {options}").exit_code == 3
      expect report_in("out") == before
    }

    main_host().edit_disk(disk => { disk.free_bytes = needed })
    expect run_command("{command} {options}").exit_code == 0
    expect report_in("out") == after
  })
}

test "a run that has too little room neither replaces the plan nor removes it" with scenarios {
  options = each("", "--plan", "--plan --max-per-node 1")
  with_example(() => {
    (before, after) = old_and_new_reports(other_plan, options)
    for room in 0..1000 by 16 {
      main_host().edit_disk(disk => { disk.free_bytes = room })
      exit_code = run_command("{command} {options}").exit_code
      if exit_code == 0 { break }
      expect exit_code == 3 and report_in("out") == before
    }

    expect report_in("out") == after
  })
}

// The two files are replaced one after the other, so this checks each alone.
test "whatever fails, an output file is the old one or the new one" with scenarios {
  other = each("out/repairs.tsv", "out/abandoned.tsv")
  with_example(() => {
    expect run_command("{command} --target 2 --grace 200h").exit_code == 0
    check_all_or_nothing(command, ignored_files: [other])
  })
}

test "whatever fails, a new queue never has an old abandoned list beside it" with scenarios {
  with_example(() => {
    (before, after) = old_and_new_reports("", any_share, lose_budget)
    simulate(() => { _ = run_command("{command} {any_share}") })
    expect [before, (before.0, after.1, none), after].has(report_in("out"))
  })
}

test "whatever fails, a new queue never has an old plan beside it" with scenarios {
  options = each("", "--plan", "--plan --max-per-node 1")
  with_example(() => {
    (before, after) = old_and_new_reports(other_plan, options)
    var exit_code = -1
    simulate(() => { exit_code = run_command("{command} {options}").exit_code })
    unfinished = [before, (before.0, after.1, before.2), (before.0, after.1, after.2)]
    expect report_in("out") == after or (exit_code != 0 and unfinished.has(report_in("out")))
  })
}

test "two runs at once leave both files of one of them" with scenarios {
  with_example(() => check_concurrent(command, "{command} --target 2 --grace 200h"))
}

test "two runs at once leave the plan of the one whose queue is left, or none" with scenarios {
  with_example(
    () => check_concurrent("{command} --plan", "{command} --target 0 {each("", "--plan")}")
  )
}
