// The folder in which the ledger is kept between runs.
import error
import io
import json
import ./ledger { Ledger }

pub type StateFolder { path: Path }

pub fn StateFolder.new(path: Path) -> StateFolder { StateFolder { path } }

fn StateFolder.ledger_file(self) -> Path { "{@path}/ledger.json" }

pub fn StateFolder.create(self) {
  io.make_folders(@path)
  io.save_new(@ledger_file(), json.encode(Ledger.empty()))
}

// A missing ledger is never taken for an empty one, since a mistyped path would then free every
// username that has ever been used.
pub fn StateFolder.load(self) -> Ledger {
  saved = io.read(@ledger_file()) catch io.Error { reason: :missing, .. } {
    fail error.other("it has no ledger. Check --state, or on first use run `handover init`")
  }

  json.decode_saved<Ledger>(saved) catch e { fail error.other("its ledger is damaged: {e}") }
}

pub fn StateFolder.save(self, ledger: Ledger) { io.save(@ledger_file(), json.encode(ledger)) }

// Keeps other runs out until the result is dropped.
pub fn StateFolder.lock(self) -> io.Lock {
  io.lock("{@path}/", 0s) catch io.Error { reason: :busy, .. } {
    fail error.other("another run is using it")
  }
}
