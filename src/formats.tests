import unicode
import ./samples { minute, sighted }

const start = "1970-01-01T00:00:00Z"
const window_end = minute(60)

fn sample_roster() -> Roster {
  var roster = Roster.new()
  for line in ["a\track 1", "b\track 2", "c\track 1"] { roster.add(line) }
  roster
}

test "nodes in one rack get the same number for it" {
  expect sample_roster().nodes.map(node => node.rack) == [0, 1, 0]
  expect sample_roster().find("c") == 2 and sample_roster().find("d") is none
}

test "a bad line of the nodes file is refused" {
  var roster = sample_roster()
  line = each("d", "d r", "d\t", "\tr", "d\tr\tx", "a\tr", "-\tr", "../d\tr", "d,e\tr", "d\tr ")
  expect roster.add(line) fails Malformed { .. }
}

fn chars_with(property: Str) -> List<Char> {
  ranges = unicode.property_ranges(property) else panic("Unicode has that property")
  var chars = List<Char>()
  for range in ranges.chunks(2) {
    for code in range[0]..=range[1] { chars.push(Char.of(u32(code)) else panic("not a character")) }
  }

  chars
}

test "a character that can't be seen never makes a new rack" {
  unseen = chars_with(each("White_Space", "Default_Ignorable_Code_Point", "Control"))
  var roster = sample_roster()
  for char in unseen {
    for rack in ["{char}rack 1", "rack 1{char}", "rack{char}1"] {
      if rack != "rack 1" { expect roster.add("d\t{rack}") fails Malformed { .. } }
    }
  }
}

test "a rack's name in another script or encoding is refused" {
  var roster = sample_roster()
  expect roster.add("d\tSalle é, baie #2") fails Malformed { .. }
  expect roster.add("e\t机架 2") fails Malformed { .. }
  expect roster.add(concat(["f\tr", [0xe4]])) fails Malformed { .. }
  expect roster.add(concat(["g\tr", [0xf6]])) fails Malformed {
    message: "the rack \"r\u{fffd}\" has the byte F6, which isn't printable ASCII",
  }
}

test "a rack's name can have just the printable ASCII bytes, with no space at either end" {
  (before, after) = each(("", ""), ("", "A"), ("A", ""), ("A", "B"))
  for byte in 0..=0xff {
    var roster = Roster.new()
    line = concat(["d\t{before}", [u8(byte)], after])
    if 0x21 <= byte <= 0x7e or (byte == 0x20 and before != "" and after != "") {
      expect roster.add(line) succeeds
    } else {
      expect roster.add(line) fails Malformed { message } and message.contains("rack")
    }
  }
}

test "a header says when its file began, in any time zone" {
  expect parse_catalog_header("catalog\t1970-01-01T02:00:00+01:00") == minute(60)
  expect parse_listing_header("listing\ta\t{start}", "a") == minute(0)
  expect parse_listing_header("listing\tb\t{start}", "a") fails Malformed { .. }
  expect parse_catalog_header("listing\ta\t{start}") fails Malformed { .. }
  expect parse_catalog_header("catalog\t1970-01-01T02:00:00") fails Malformed { .. }
}

test "an object can be named end" {
  expect parse_end("end\t3") == 3
  expect parse_end("end\t3\t0\t{start}") is none
}

test "a fragment has no home, one or several, each with its own time" {
  entry =
    parse_entry("x y\t7\t2\t{start}\ta\t-\tb,c@1970-01-01T00:05:00Z", sample_roster(), window_end)
  expect entry.generation == 7 and entry.needed == 2
  expect entry.fragments == [
    [Home { node: 0, placed: minute(0) }],
    [],
    [Home { node: 1, placed: minute(0) }, Home { node: 2, placed: minute(5) }],
  ]
}

test "a node that's named again stays where it was first named, and has its latest time" {
  at = "1970-01-01T00:0"
  field = "c@{at}9:00Z,a@{at}1:00Z,b@{at}2:00Z,a,b@{at}3:00Z,c"
  expect parse_homes(field, minute(5), sample_roster(), window_end) == [
    Home { node: 2, placed: minute(9) },
    Home { node: 0, placed: minute(5) },
    Home { node: 1, placed: minute(3) },
  ]
}

test "a bad line of the catalog is refused" {
  line = each(
    "",
    "x\t1\t1\t{start}",
    "\t1\t1\t{start}\ta",
    "x\t-1\t1\t{start}\ta",
    "x\t1\t0\t{start}\ta",
    "x\t1\t2\t{start}\ta",
    "x\t1\t18446744073709551615\t{start}\ta",
    "x\t1\t1\tnoon\ta",
    "x\t1\t1\t{start}\td",
    "x\t1\t1\t{start}\ta\t",
    "x\t1\t1\t{start}\ta,",
    "x\t1\t1\t{start}\ta@",
  )

  expect parse_entry(line, sample_roster(), window_end) fails Malformed { .. }
}

test "a time is refused just past the window's end, even if no copy has that time" {
  line = each("TIME\ta", "TIME\t-", "TIME\ta@{start}", "{start}\ta@TIME", "{start}\ta\tb,c@TIME,a")
  at_the_end = "x\t1\t1\t" + line.replace("TIME", "1970-01-01T01:00:00Z")
  expect parse_entry(at_the_end, sample_roster(), window_end) succeeds
  expect parse_entry(at_the_end, sample_roster(), window_end - 1us) fails Malformed {
    message: "\"1970-01-01T01:00:00Z\" is more than --window after the dump began",
  }
}

test "a line of a listing has exactly four fields" {
  expect parse_sighting("x y\t2\t5\t{start}", 3, minute(110)) == sighted(3, 5)
  expect object_name("x y\t2\t5\t{start}") == "x y"

  line = each("x\t2\t5", "x\t2\t5\t{start}\t", "\t2\t5\t{start}", "x\t2\t-1\t{start}")
  expect parse_sighting(line, 3, minute(110)) fails Malformed { .. }
}
