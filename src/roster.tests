import unicode
import ./samples { sample_roster }

test "nodes in one rack get the same number for it" {
  expect sample_roster().nodes.map(node => node.rack) == [0, 1, 0]
  expect sample_roster().find("c") == 2 and sample_roster().find("d") is none
}

test "a bad line of the nodes file is refused" {
  var roster = sample_roster()
  line = each("d", "d r", "d\t", "\tr", "d\tr\tx", "a\tr", "-\tr", "../d\tr", "d,e\tr", "d\tr ")
  expect roster.add(line) fails Malformed { .. }
}

fn chars_with(property: Str) -> List<Char> {
  ranges = unicode.property_ranges(property) else panic("Unicode has that property")
  var chars = List<Char>()
  for range in ranges.chunks(2) {
    for code in range[0]..=range[1] { chars.push(Char.of(u32(code)) else panic("not a character")) }
  }

  chars
}

test "a character that can't be seen never makes a new rack" {
  unseen = chars_with(each("White_Space", "Default_Ignorable_Code_Point", "Control"))
  var roster = sample_roster()
  for char in unseen {
    for rack in ["{char}rack 1", "rack 1{char}", "rack{char}1"] {
      if rack != "rack 1" { expect roster.add("d\t{rack}") fails Malformed { .. } }
    }
  }
}

test "a rack's name in another script or encoding is refused" {
  var roster = sample_roster()
  expect roster.add("d\tSalle é, baie #2") fails Malformed { .. }
  expect roster.add("e\t机架 2") fails Malformed { .. }
  expect roster.add(concat(["f\tr", [0xe4]])) fails Malformed { .. }
  expect roster.add(concat(["g\tr", [0xf6]])) fails Malformed {
    message: "the rack \"r\u{fffd}\" has the byte F6, which isn't printable ASCII",
  }
}

test "a rack's name can have just the printable ASCII bytes, with no space at either end" {
  (before, after) = each(("", ""), ("", "A"), ("A", ""), ("A", "B"))
  for byte in 0..=0xff {
    var roster = Roster.new()
    line = concat(["d\t{before}", [u8(byte)], after])
    if 0x21 <= byte <= 0x7e or (byte == 0x20 and before != "" and after != "") {
      expect roster.add(line) succeeds
    } else {
      expect roster.add(line) fails Malformed { message } and message.contains("rack")
    }
  }
}
