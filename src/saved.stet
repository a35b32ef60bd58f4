// The worker's own files, in state/. Each portal has one, which is always replaced whole.
import error
import file_details
import io
import json { Json }
import unix
import ./ledger { Ledger }

pub data PortalState {
  ledger: Ledger,
  outage: Text? = none,               // why the portal took no calls when it was last tried
  troubles: Map<Text, Text> = Map(),  // why each home's latest call failed, if it did
}

PortalState is Json { is_saved = true }

fn state_path(agency: Path, portal: Str) -> Path { "{agency}/state/{portal}.json" }

pub fn save(tenure: Tenure, portal: Str, state: PortalState) {
  // The portal's own file is replaced with this state, and that survives a power cut.
  claim before io.save(path, contents, durable) {
    path == state_path(tenure.agency, portal) and contents == json.encode(state).bytes and durable
  }

  claim if succeeds { io.save returned _ }
  claim before io.save(_, _, _) { Tenure.check(tenure) returned _ }

  contents = json.encode(state)
  tenure.check()
  io.save(state_path(tenure.agency, portal), contents)
}

pub fn load(agency: Path, portal: Str) -> PortalState {
  // It starts afresh only if there's no file.
  claim before io.read(path, _) { path == state_path(agency, portal) }
  claim if succeeds {
    (any io.read(_, _) failed problem { problem.reason is :missing })
      or any io.read(_, _) returned contents {
        json.decode_saved<PortalState>(contents) returns state and identical(state, result)
      }
  }

  path = state_path(agency, portal)
  contents = io.read(path) catch io.Error { reason: :missing, .. } {
    return PortalState { ledger: Ledger.new() }
  }

  // Starting afresh would forget which slots are taken.
  json.decode_saved<PortalState>(contents) catch e {
    fail error.other("{path.display()} is damaged: {e}")
  }
}

// A worker's right to act for an agency. It lasts only while the file that it locked is still at
// state/lock, since that's where the next worker looks.
pub type Tenure { pub readonly agency: Path, real_path: Text, locked: unix.Metadata }

fn lock_path(agency: Path) -> Path { "{agency}/state/lock" }

// Two workers would each fill the same slots.
pub fn lock(agency: Path) -> (io.Lock, Tenure) {
  io.make_folders("{agency}/state")
  held = io.lock(lock_path(agency), 0s) catch io.Error { reason: :busy, .. } {
    fail error.other("another worker is using {agency.display()}")
  }

  tenure = Tenure {
    agency,
    real_path: io.real_path(agency),
    locked: file_details.metadata_of(held.file),
  }

  (held, tenure)
}

// Fails if the tenure is over, or with an `io.Error` if there's no telling.
pub fn Tenure.check(self) {
  claim if succeeds {
    last file_details.metadata(lock_path(@agency), _) returned some(found)
      and found.is_same_file(@locked)
  }

  // A path such as "." would follow the folder if it was moved aside for a copy.
  path = lock_path(@agency)
  is_in_place = file_details.metadata(path, follow: true) is some(found)
    and found.is_same_file(@locked)
    and io.real_path(@agency) == @real_path
  if not is_in_place {
    fail error.other("{path.display()} was deleted or replaced, so another worker may be running")
  }
}

// Fails if a portal that still holds homes isn't one of these. If it was dropped from portals.json,
// its sold homes would stay up, and if it was renamed, its slots would be filled twice.
pub fn check_none_abandoned(agency: Path, portals: [Text]) {
  for file_name in io.list_names("{agency}/state") {
    portal = file_name.strip_suffix(".json") else continue
    if not portals.has(portal) and not load(agency, portal).ledger.slots.is_empty() {
      fail error.other(
        "{portal} still holds homes, so put it back in portals.json, with 0 slots to empty it"
      )
    }
  }
}
