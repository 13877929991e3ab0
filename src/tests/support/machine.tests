// Runs the real main on a simulated machine, and reads back what it wrote.
import server/scenarios { CommandResult, read_file, run_command, write_file }
import /src/main

pub const catalog: [u8] = embed "../../../example/catalog.tsv"
pub const nodes: [u8] = embed "../../../example/nodes.tsv"
pub const a1: [u8] = embed "../../../example/listings/a1.list"
const a2: [u8] = embed "../../../example/listings/a2.list"
pub const b1: [u8] = embed "../../../example/listings/b1.list"
const c1: [u8] = embed "../../../example/listings/c1.list"

pub const command = "--catalog catalog --nodes nodes --listings in --out out"
pub const any_share = "--max-uncataloged 100"

// Runs `scene` on a machine that starts with the files in example/.
pub fn with_example(scene: fn()) {
  scenarios.run(
    main.main,
    autostart: false,
    files: [
      ("catalog", catalog),
      ("nodes", nodes),
      ("in/a1.list", a1),
      ("in/a2.list", a2),
      ("in/b1.list", b1),
      ("in/c1.list", c1),
    ],
    scene,
  )
}

pub fn with_empty_disk(scene: fn()) { scenarios.run(main.main, autostart: false, scene) }

pub fn edit_file(path: Str, from: Str, to: Str) {
  text = read_file(path) else panic("{path} isn't in the example")
  expect text.contains(from)
  write_file(path, text.replace(from, to))
}

pub fn plan_options(limit: Int?) -> Text {
  if limit is some(most) { "--plan --max-per-node {most}" } else { "--plan" }
}

// Expects the run to succeed, and returns its summary.
pub fn printed_summary(options: Str = "") -> Text {
  result = run_command("{command} {options}")
  expect result.exit_code == 0
  result.stdout
}

// Expects the run to be refused as bad input, with no summary and no new report. Returns why.
pub fn refusal(options: Str = "") -> Text {
  before = report_in("out")
  result = run_command("{command} {options}")
  expect (result.exit_code, result.stdout) == (1, "")
  expect report_in("out") == before
  result.stderr
}

// Returns an output file's lines after the header, with spaces for tabs.
pub fn rows(name: Str) -> List<Text> {
  text = read_file("out/{name}.tsv") else panic("{name}.tsv wasn't written")
  text.lines()[1..].map(line => line.replace("\t", " "))
}

// repairs.tsv, abandoned.tsv and plan.tsv.
pub type ReportFiles = (Text?, Text?, Text?)

pub fn report_in(folder: Str) -> ReportFiles {
  (
    read_file("{folder}/repairs.tsv"),
    read_file("{folder}/abandoned.tsv"),
    read_file("{folder}/plan.tsv"),
  )
}

// Returns the summary that a run without --plan should print.
pub fn summary_of(
  queued: Str,
  unknown: Int = 0,
  oldest: Str = "07:00",
  listed: Str = "4 of 4",
  unconfirmed: Int = 0,
  lost: Int = 0,
  too_new: Int = 0,
  abandoned: Int = 0,
  held_back: Int = 0,
) -> Text {
  """
    dump began: 2027-01-07T09:00:00.000Z
    oldest listing began: 2027-01-07T{oldest}:00.000Z
    nodes fully listed: {listed}
    objects queued: {queued}
      beyond repair: 0
      rebuildable only if unknown copies exist: {unconfirmed}
    fragments lost: {lost}
    copies unknown: {unknown}
    copies too new for their listing: {too_new}
    copies abandoned: {abandoned}
    copies unused, but not safe to remove: {held_back}

    """
}

// Runs the command with --plan, and checks that it prints what it would without, and these totals.
pub fn planned_rows(
  rebuilds: Int = 0,
  copies: Int = 0,
  left_lost: Int = 0,
  left_under: Int = 0,
  target: Int = 1,
  limit: Int? = none,
  put_off: Int = 0,
) -> List<Text> {
  summary = run_command("{command} --target {target}").stdout
  without = (rows("repairs"), rows("abandoned"))
  totals = """
    rebuilds planned: {rebuilds}
    copies planned: {copies}
    fragments left lost: {left_lost}
    objects left under the target: {left_under}

    """
  last_line = if limit is none { "" } else { "steps put off: {put_off}\n" }
  expect run_command("{command} --target {target} {plan_options(limit)}")
    == CommandResult { stdout: summary + totals + last_line }
  expect (rows("repairs"), rows("abandoned")) == without
  rows("plan")
}
