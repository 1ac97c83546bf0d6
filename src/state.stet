// The folder in which the ledger is kept between runs.
import error
import io
import json
import ./ledger { Ledger }

pub type StateFolder { path: Path }

pub fn StateFolder.new(path: Path) -> StateFolder { StateFolder { path } }

fn StateFolder.ledger_file(self) -> Path { "{@path}/ledger.json" }

pub fn StateFolder.create(self) {
  // It never replaces a ledger.
  claim never uses files except [io.make_folders, io.save_new]

  io.make_folders(@path)
  io.save_new(@ledger_file(), json.encode(Ledger.empty()))
}

// A missing ledger is never taken for an empty one, since a mistyped path would then free every
// username that has ever been used.
pub fn StateFolder.load(self) -> Ledger {
  // If the file holds what `save` wrote, this is the ledger that was saved.
  claim if succeeds {
    last io.read(path, _) returned contents and path == @ledger_file() and every saved: Ledger {
      if json.spells(contents, saved) { result == saved }
    }
  }

  saved = io.read(@ledger_file()) catch io.Error { reason: :missing, .. } {
    fail error.other("it has no ledger. Check --state, or on first use run `handover init`")
  }

  json.decode_saved<Ledger>(saved) catch e { fail error.other("its ledger is damaged: {e}") }
}

pub fn StateFolder.save(self, ledger: Ledger) {
  claim before io.save(path, contents, durable) {
    path == @ledger_file() and json.spells(contents, ledger) and durable
  }

  claim if succeeds { io.save returned _ }
  claim never uses files except [io.save]

  io.save(@ledger_file(), json.encode(ledger))
}

// Keeps other runs out until the result is dropped.
pub fn StateFolder.lock(self) -> io.Lock {
  io.lock("{@path}/", 0s) catch io.Error { reason: :busy, .. } {
    fail error.other("another run is using it")
  }
}
