// Decides whether the relay may open a data folder. The store would quietly start afresh in one
// that has lost its data, and every stand-in would then be given out again.
import io

// The store keeps its records in two files, and takes turns with them. If the first is missing, it
// starts afresh whatever the second holds.
type Contents = nothing | part | records

fn contents_of(folder: Path) -> Contents fails io.Error {
  (first, second) = (io.stat("{folder}/state.0"), io.stat("{folder}/state.1"))
  if not [first, second].any(file => file is some(found) and found.size > 0) { return :nothing }
  if first is none { :part } else { :records }
}

// Returns an exit code and a reason if the relay mustn't start. It changes nothing on the disk.
pub fn objection_to(folder: Path, is_first_run: Bool) -> (u8, LogLine)? fails io.Error {
  match (contents_of(folder), is_first_run) {
    (:nothing, true) | (:records, false) => none
    (:nothing, false) => (
      2,
      "{folder} has none of the relay's data. Check --data, or give --first-run to start afresh",
    )
    (:part, false) => (4, "the data in {folder} is damaged, since state.0 is missing")
    (_, true) => (2, "{folder} has the relay's data already, so leave out --first-run")
  }
}
