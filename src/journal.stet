// Keeps each amendment on disk from before it's sent until it's settled, so that the next run knows
// of one that may still take effect.
import io
import json { Json }
import ./orders { Amendment, Butcher, Cases, Order }

data Saved { unsettled: List<Amendment> }
Saved is Json { is_saved = true }

pub data Damaged { reason: Text }

pub type Journal { file: Path, pub readonly unsettled: List<Amendment> }

pub fn Journal.open(file: Path) -> Journal {
  // It only starts empty if there's no file. Otherwise it has all that the file lists.
  claim if succeeds { result.file == file }
  claim if succeeds {
    io.read failed io.Error { reason: :missing, .. } or any io.read(path, _) returned contents {
      path == file and json.decode_saved<Saved>(contents).unsettled == result.unsettled
    }
  }

  contents = io.read(file) catch io.Error { reason: :missing, .. } {
    return Journal { file, unsettled: [] }
  }

  saved = json.decode_saved<Saved>(contents) catch e { fail Damaged { reason: "{e}" } }
  Journal { file, unsettled: saved.unsettled }
}

// The latest save succeeded, and wrote this journal to its file.
spec fn Journal.is_saved(self) -> Bool {
  last io.save(path, contents, _) returned _
    and path == @file
    and contents == json.encode(Saved { unsettled: @unsettled }).bytes
}

fn Journal.save(self) { io.save(@file, json.encode(Saved { unsettled: @unsettled })) }

pub fn Journal.record(edit self, amendment: Amendment) {
  claim @unsettled == old @unsettled + [amendment]
  claim if succeeds { @is_saved() }

  @unsettled.push(amendment)
  @save()
}

pub fn Journal.settle(edit self, amendment: Amendment) {
  // Every other amendment stays in doubt.
  claim every other: Amendment {
    @unsettled.has(other) == (other != amendment and (old @unsettled).has(other))
  }

  claim if succeeds { @is_saved() }

  @unsettled.retain(other => other != amendment)
  @save()
}

// The two butchers may use the same ids, so an id alone doesn't name an order.
pub spec fn can_apply(amendment: Amendment, butcher: Butcher, order: Order) -> Bool {
  (amendment.butcher, amendment.order.id, amendment.order.version)
    == (butcher, order.id, order.version)
}

// Returns the total of an amendment that could still be applied to this version of the order.
pub fn Journal.unconfirmed_cases(self, butcher: Butcher, order: Order) -> Cases? {
  claim match result {
    some(cases) => any doubt in @unsettled {
      can_apply(doubt, butcher, order) and doubt.cases == cases
    }
    none => every doubt in @unsettled { not can_apply(doubt, butcher, order) }
  }

  @unsettled.first_where(doubt => doubt.is_for(butcher, order))?.cases
}
