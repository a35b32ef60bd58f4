// The worker's own files, in state/. Each portal has one, which is always replaced whole.
import error
import io
import json { Json }
import ./ledger { Ledger }

pub data PortalState {
  ledger: Ledger,
  outage: Text? = none,               // why the portal took no calls when it was last tried
  troubles: Map<Text, Text> = Map(),  // why each home's latest call failed, if it did
}

PortalState is Json { is_saved = true }

fn state_path(agency: Path, portal: Str) -> Path { "{agency}/state/{portal}.json" }

pub fn save(agency: Path, portal: Str, state: PortalState) {
  // The portal's own file is replaced with this state, and that survives a power cut.
  claim before io.save(path, contents, durable) {
    path == state_path(agency, portal) and contents == json.encode(state).bytes and durable
  }

  claim if succeeds { io.save returned _ }

  io.save(state_path(agency, portal), json.encode(state))
}

pub fn load(agency: Path, portal: Str) -> PortalState {
  // It starts afresh only if there's no file.
  claim before io.read(path, _) { path == state_path(agency, portal) }
  claim if succeeds {
    (any io.read(_, _) failed problem { problem.reason is :missing })
      or any io.read(_, _) returned contents {
        json.decode_saved<PortalState>(contents) returns state and identical(state, result)
      }
  }

  path = state_path(agency, portal)
  contents = io.read(path) catch io.Error { reason: :missing, .. } {
    return PortalState { ledger: Ledger.new() }
  }

  // Starting afresh would forget which slots are taken.
  json.decode_saved<PortalState>(contents) catch e {
    fail error.other("{path.display()} is damaged: {e}")
  }
}

// Two workers would each fill the same slots.
pub fn lock(agency: Path) -> io.Lock {
  io.make_folders("{agency}/state")
  io.lock("{agency}/state/lock", 0s) catch io.Error { reason: :busy, .. } {
    fail error.other("another worker is using {agency.display()}")
  }
}

// Fails if a portal that still holds homes isn't one of these. If it was dropped from portals.json,
// its sold homes would stay up, and if it was renamed, its slots would be filled twice.
pub fn check_none_abandoned(agency: Path, portals: [Text]) {
  for file_name in io.list_names("{agency}/state") {
    portal = file_name.strip_suffix(".json") else continue
    if not portals.has(portal) and not load(agency, portal).ledger.slots.is_empty() {
      fail error.other(
        "{portal} still holds homes, so put it back in portals.json, with 0 slots to empty it"
      )
    }
  }
}
