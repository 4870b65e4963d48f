// The format of ledger.json, which has the accepted runs and the versions that have been judged.
import json { Json }
import ./holes { Entry }
import ./intake { Intake, Stamp }
import ./ledger { Ledger }

data Saved { accepted: List<Entry>, stamps: Map<Text, Stamp> }
Saved is Json { is_saved = true }

pub data Damaged { reason: Text }

// Whether what's saved has just this intake's runs and stamps.
spec fn Saved.is_of(self, state: Intake) -> Bool {
  @stamps == state.stamps and every entry: Entry { @accepted.has(entry) == state.ledger.has(entry) }
}

pub fn encode(state: Intake) -> Text {
  claim any json.encode<Saved>(saved) returned text { saved.is_of(state) and result == text }

  var accepted = List<Entry>()
  for _, hole in state.ledger.holes {
    invariant every entry: Entry {
      accepted.has(entry) == (state.ledger.has(entry) and not _rest.has(entry.run.hole))
    }

    accepted.extend(hole.entries)
  }

  json.encode(Saved { accepted, stamps: state.stamps })
}

pub fn decode(source: [u8]) -> Intake {
  claim if succeeds {
    json.decode_saved<Saved>(source) returns saved and saved.is_of(result)
  }

  saved = json.decode_saved<Saved>(source) catch e { fail Damaged { reason: "{e}" } }
  var book = Ledger.new()
  for entry in saved.accepted {
    if book.offer(entry) is not none { fail Damaged { reason: "runs overlap in {entry.run.hole}" } }
  }

  Intake.resume(book, saved.stamps)
}
