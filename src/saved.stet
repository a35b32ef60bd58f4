// The worker's own files, in state/. Each portal has one, which is always replaced whole.
import error
import io
import json { Json }
import ./ledger { Ledger }

pub data PortalState { ledger: Ledger }

PortalState is Json { is_saved = true }

pub fn load(agency: Path, portal: Str) -> PortalState {
  path: Path = "{agency}/state/{portal}.json"
  contents = io.read(path) catch io.Error { reason: :missing, .. } {
    return PortalState { ledger: Ledger.new() }
  }

  // Starting afresh would forget which slots are taken.
  json.decode_saved<PortalState>(contents) catch e {
    fail error.other("{path.display()} is damaged: {e}")
  }
}
