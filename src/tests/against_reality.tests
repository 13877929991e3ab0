// The report against what really happened in random clusters that changed as they were listed.
import server/scenarios { run_command }
import ./support/history { History, history_options, random_history }
import ./support/machine { any_share, command, rows, with_empty_disk }
import ./support/uploads { random_uploads, uploads_options }

fn run_history(history: History, target: Int, options: Str = "") {
  history.write()
  expect run_command("{command} {history_options} --target {target} {options}").exit_code == 0
}

// Returns the fields of an output file's row for an object.
fn row_of(file: Str, object: Str) -> List<Text>? {
  row = try rows(file).first_where(each => each.contains(" {object} "))
  row.words().map(word => "{word}")
}

// Reads a number, or a node's name such as "n3".
fn number_in(field: Str) -> Int {
  field.trim_prefix("n").to_int() else panic("{field} isn't a number")
}

test "while fragments move, no object looks safer than it really is" (seed: u64) with scenarios {
  history = random_history(seed, has_faults: true)
  with_empty_disk(() => {
    run_history(history, target: 9)  // This queues every object.
    for object in history.objects {
      row = row_of("repairs", object.name) else panic("{object.name} isn't queued")
      (some(survives), some(at_best)) = (row[0].to_int(), row[1].to_int()) else panic("no rank")
      expect survives <= history.survives(object) <= at_best
    }
  })
}

test "moves alone queue just the objects that are really under the target" (seed: u64)
    with scenarios {
  history = random_history(seed, has_faults: false)
  target = each(0, 1, 2)
  with_empty_disk(() => {
    run_history(history, target)
    for object in history.objects {
      survives = history.survives(object)
      expect row_of("repairs", object.name)?.first()?.to_int()
        == if survives < target { survives } else { none }
    }
  })
}

test "while fragments move, all is kept of an object that can't be rebuilt" (seed: u64)
    with scenarios {
  history = random_history(seed, has_faults: true)
  with_empty_disk(() => {
    run_history(history, target: 1)
    for object in history.objects {
      if history.survives(object) < 0 { expect row_of("abandoned", object.name) is none }
    }
  })
}

test "while fragments move, each step can really be done, and does what it says" (seed: u64)
    with scenarios {
  history = random_history(seed, has_faults: true)
  options = each("--plan", "--plan --max-per-node 1", "--plan --max-per-node 3")
  with_empty_disk(() => {
    run_history(history, target: 3, options: options)
    for object in history.objects {
      var repaired = copy object
      for row in rows("plan").filter(row => row.starts_with("{object.name} ")) {
        [_, "2", index, action, from, to, survives_after] = row.words().list() else panic("no step")
        var read = Set<Int>()
        for source in from.split(',') {
          (fragment, some(node)) = source.cut('@') else panic("no source")
          expect object.is_on(number_in(fragment), number_in(node))
          read.add(number_in(fragment))
        }

        expect if action == "copy" {
          read.keys() == [number_in(index)]
        } else {
          read.size == object.needed
        }

        expect history.is_fully_listed(number_in(to))
        expect not repaired.has_any_on(number_in(to))
        repaired.add_copy(number_in(index), number_in(to))
        expect history.survives(repaired) >= number_in(survives_after)
      }
    }
  })
}

test "while writes go on, nothing that will be needed is abandoned, and nothing looks lost" (
  seed: u64,
) with scenarios {
  uploads = random_uploads(seed)
  with_empty_disk(() => {
    uploads.write()
    result = run_command("{command} {uploads_options} {any_share}")
    expect result.exit_code == 0 and result.stdout.contains("fragments lost: 0\n")
    for row in rows("abandoned") {
      [_, some(object), some(generation), ..] =
        row.words().map(word => word.to_int()) else panic("no object")

      expect not uploads.will_be_needed(object, generation)
    }
  })
}
