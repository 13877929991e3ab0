// Small random clusters whose objects are uploaded, overwritten and deleted while they're dumped
// and listed. Like those in history.tests, they know none of the rules, only what really happened.
// Times are minutes after midnight, by the catalog's clock. A read comes first in its minute.
import random
import ./inputs { Dump, NodeInput, write_input }

const dump_began = 30
const last_minute = 45
const grace = 5
const skew = 1
const node_count = 3
const object_count = 6

pub const uploads_options = "--grace 5m --skew 1m"

// Node N gets fragment N at `written[N]`. The catalog has the generation from `committed` until
// `replaced`, unless its upload fails. Nothing is ever removed from a disk.
data Upload { generation: Int, written: List<Int>, committed: Int?, replaced: Int? = none }

// The dump and each listing read one object a minute.
data Machine { began: Int, clock_error: Int }

pub data Uploads { machines: List<Machine>, by_object: List<List<Upload>> }

pub fn random_uploads(seed: u64) -> Uploads {
  var rng = random.new(seed)
  machines = List.filled_by(node_count, _ => {
    Machine { began: 20 + rng.below(20), clock_error: rng.below(2 * skew + 1) - skew }
  })

  Uploads { machines, by_object: List.filled_by(object_count, _ => random_life(edit rng)) }
}

fn random_life(edit rng: random.Rng) -> List<Upload> {
  var uploads = List<Upload>(), now = rng.below(dump_began)
  while now < last_minute {
    takes = [0, 2, grace, grace][rng.below(4)]
    is_delete = rng.below(4) == 0
    is_failure = not is_delete and rng.below(4) == 0
    if not is_failure {
      for edit upload in uploads { upload.replaced = upload.replaced else now + takes }
    }

    if not is_delete {
      uploads.push(Upload {
        generation: uploads.size + 1,
        written: List.filled_by(node_count, _ => now + rng.below(2) * takes),
        committed: if is_failure { none } else { now + takes },
      })
    }

    now += takes + 1 + rng.below(8)
  }

  uploads
}

fn Upload.is_current(self, now: Int) -> Bool {
  @committed is some(from) and from < now and not (@replaced is some(until) and until < now)
}

fn clock(minute: Int) -> Text { "2027-01-07T01:{(minute + skew).zero_pad(2)}:00Z" }

// An object's name is its number.
pub fn Uploads.write(self) {
  nodes = List.filled_by(node_count, node => {
    NodeInput { name: "n{node}", rack: "r{node}", listing: @listing(node) }
  })

  write_input(@catalog(), nodes)
}

fn Uploads.catalog(self) -> Dump {
  var records = List<Text>()
  for object, uploads in @by_object {
    upload = uploads.first_where(each => each.is_current(dump_began + object)) else continue
    committed = upload.committed else panic("it's current")
    records.push("{object}\t{upload.generation}\t2\t{clock(committed)}\tn0\tn1\tn2")
  }

  Dump { began: clock(dump_began), records }
}

fn Uploads.listing(self, node: Int) -> Dump {
  machine = @machines[node]
  var records = List<Text>()
  for object, uploads in @by_object {
    for upload in uploads.filter(each => each.written[node] < machine.began + object) {
      written = clock(upload.written[node] + machine.clock_error)
      records.push("{object}\t{upload.generation}\t{node}\t{written}")
    }
  }

  Dump { began: clock(machine.began + machine.clock_error), records }
}

// Says whether the catalog has this generation when the dump reads the object, or ever after.
pub fn Uploads.will_be_needed(self, object: Int, generation: Int) -> Bool {
  upload = @by_object[object][generation - 1]
  upload.committed is not none
    and not (upload.replaced is some(until) and until < dump_began + object)
}
