// The listings folder: where each node's listing is, and whether those there are fit to merge.
import io
import ./lines { BadInput }
import ./roster { Roster }

const listing_suffix = ".list"

// How a node has answered.
pub type Answer =
  | complete
  | stopped_early
  | header_only  // Its listing stops before the first record.
  | set_aside    // Its listing began outside the window.
  | silent       // It has no listing, or not even a whole header.

// Says whether the node's listing has a header within the window, which bears out the dump's time.
// That's all that tells `header_only` from `silent`. Neither shows a copy, or the lack of one, so
// the summary calls both silent.
pub fn Answer.supports_dump(self) -> Bool {
  match self {
    :complete | :stopped_early | :header_only => true
    :set_aside | :silent => false
  }
}

pub fn listing_path(folder: Path, node: Str) -> Path {
  file_name = node + listing_suffix
  "{folder}/{file_name}"
}

// A listing that nobody reads could have the only copies of something.
pub fn refuse_unknown_listings(folder: Path, roster: Roster) {
  for name in io.list_names(folder) {
    if name.strip_suffix(listing_suffix) is some(node) and roster.find(node) is none {
      fail BadInput { message: "{name} is a listing of a node that isn't in the nodes file" }
    }
  }
}

pub fn refuse_unsupported_dump(answers: [Answer], dump_began: Moment) {
  claim succeeds == any answer in answers { answer.supports_dump() }

  if answers.any(answer => answer.supports_dump()) { return }

  // If every listing disagrees with the dump, it's likelier that the dump's time is wrong.
  if answers.has(:set_aside) {
    fail BadInput {
      message: "no listing began within --window of the dump, which began at {dump_began}",
    }
  }

  fail BadInput { message: "the --listings folder has no NODE.list with a whole header" }
}
