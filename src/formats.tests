import ./lines { Malformed }
import ./samples { minute, sample_roster, sighted }

const start = "1970-01-01T00:00:00Z"
const window_end = minute(60)

test "a header says when its file began, in any time zone" {
  expect parse_catalog_header("catalog\t1970-01-01T02:00:00+01:00") == minute(60)
  expect parse_listing_header("listing\ta\t{start}", "a") == minute(0)
  expect parse_listing_header("listing\tb\t{start}", "a") fails Malformed { .. }
  expect parse_catalog_header("listing\ta\t{start}") fails Malformed { .. }
  expect parse_catalog_header("catalog\t1970-01-01T02:00:00") fails Malformed { .. }
}

test "an object can be named end" {
  expect parse_end("end\t3") == 3
  expect parse_end("end\t3\t0\t{start}") is none
}

test "a fragment has no home, one or several, each with its own time" {
  entry =
    parse_entry("x y\t7\t2\t{start}\ta\t-\tb,c@1970-01-01T00:05:00Z", sample_roster(), window_end)
  expect entry.generation == 7 and entry.needed == 2
  expect entry.fragments == [
    [Home { node: 0, placed: minute(0) }],
    [],
    [Home { node: 1, placed: minute(0) }, Home { node: 2, placed: minute(5) }],
  ]
}

test "a node that's named again stays where it was first named, and has its latest time" {
  at = "1970-01-01T00:0"
  field = "c@{at}9:00Z,a@{at}1:00Z,b@{at}2:00Z,a,b@{at}3:00Z,c"
  expect parse_homes(field, minute(5), sample_roster(), window_end) == [
    Home { node: 2, placed: minute(9) },
    Home { node: 0, placed: minute(5) },
    Home { node: 1, placed: minute(3) },
  ]
}

test "a bad line of the catalog is refused" {
  line = each(
    "",
    "x\t1\t1\t{start}",
    "\t1\t1\t{start}\ta",
    "x\t-1\t1\t{start}\ta",
    "x\t1\t0\t{start}\ta",
    "x\t1\t2\t{start}\ta",
    "x\t1\t18446744073709551615\t{start}\ta",
    "x\t1\t1\tnoon\ta",
    "x\t1\t1\t{start}\td",
    "x\t1\t1\t{start}\ta\t",
    "x\t1\t1\t{start}\ta,",
    "x\t1\t1\t{start}\ta@",
  )

  expect parse_entry(line, sample_roster(), window_end) fails Malformed { .. }
}

test "a time is refused just past the window's end, even if no copy has that time" {
  line = each("TIME\ta", "TIME\t-", "TIME\ta@{start}", "{start}\ta@TIME", "{start}\ta\tb,c@TIME,a")
  at_the_end = "x\t1\t1\t" + line.replace("TIME", "1970-01-01T01:00:00Z")
  expect parse_entry(at_the_end, sample_roster(), window_end) succeeds
  expect parse_entry(at_the_end, sample_roster(), window_end - 1us) fails Malformed {
    message: "\"1970-01-01T01:00:00Z\" is more than --window after the dump began",
  }
}

test "a line of a listing has exactly four fields" {
  expect parse_sighting("x y\t2\t5\t{start}", 3, minute(110)) == sighted(3, 5)
  expect object_name("x y\t2\t5\t{start}") == "x y"

  line = each("x\t2\t5", "x\t2\t5\t{start}\t", "\t2\t5\t{start}", "x\t2\t-1\t{start}")
  expect parse_sighting(line, 3, minute(110)) fails Malformed { .. }
}
