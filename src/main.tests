// The example and the command line. The whole command's other tests are in tests/, by subject.
import server/scenarios { CommandResult, run_command }
import ./tests/support/machine { command, rows, with_example }

test "the example" with scenarios {
  with_example(() => {
    expect run_command(command).exit_code == 0
    expect rows("repairs") == [
      "-1 -1 -1 thesis.pdf 3 1,2 - 1@b1,2@c1 - -",
      "0 0 1 crowded.zip 1 - - - - -",
      "0 1 0 cat.jpg 1 - 2@d1 - - -",
    ]
    expect rows("abandoned") == [
      "a1 budget.xls 1 0 2027-01-02T08:00:00.000Z superseded",
      "a2 deleted.tmp 1 0 2027-01-02T08:00:00.000Z uncataloged",
    ]
  })
}

test "the summary of the example" with scenarios {
  with_example(() => {
    summary = """
      dump began: 2027-01-07T09:00:00.000Z
      oldest listing began: 2027-01-07T08:30:00.000Z
      nodes fully listed: 4 of 5
        silent: d1
      objects queued: 3 of 5
        beyond repair: 1
        rebuildable only if unknown copies exist: 0
      fragments lost: 2
      copies unknown: 1
      copies too new for their listing: 1
      copies abandoned: 2
      copies unused, but not safe to remove: 2
      """
    expect run_command(command) == CommandResult { stdout: summary + "\n" }
  })
}

test "the options" with scenarios {
  with_example(() => {
    expect run_command("{command} --target 2").exit_code == 0
    expect rows("repairs").last() == "1 1 1 fresh.log 1 - - - 0@a2 -"

    expect run_command("{command} --grace 200h").exit_code == 0
    expect rows("abandoned").is_empty()

    expect run_command("{command} --grace 0s --skew 0s").exit_code == 0
    expect rows("abandoned").size == 2

    expect run_command("{command} --grace=-1h").exit_code == 2
    expect run_command("{command} --skew=-1s").exit_code == 2
    expect run_command("{command} --target=-1").exit_code == 2
    expect run_command("{command} --window=-1s").exit_code == 2
    expect run_command("{command} --window soon").exit_code == 2
    for share in ["-1", "101", "20.5", "20%", ""] {
      expect run_command("{command} --max-uncataloged={share}").exit_code == 2
    }
  })
}
