// Keeps each amendment on disk from before it's sent until it's settled, so that the next run knows
// of one that may still take effect.
import io
import json { Json }
import ./orders { Amendment, Butcher, Cases, Order }

data Saved { unsettled: List<Amendment> }
Saved is Json { is_saved = true }

pub data Damaged { reason: Text }

pub type Journal { file: Path, pub readonly unsettled: List<Amendment> }

pub fn open(file: Path) -> Journal {
  contents = io.read(file) catch io.Error { reason: :missing, .. } {
    return Journal { file, unsettled: [] }
  }

  saved = json.decode_saved<Saved>(contents) catch e { fail Damaged { reason: "{e}" } }
  Journal { file, unsettled: saved.unsettled }
}

fn Journal.save(self) { io.save(@file, json.encode(Saved { unsettled: @unsettled })) }

pub fn Journal.record(edit self, amendment: Amendment) {
  claim if succeeds { @unsettled.has(amendment) and io.save returned _ }

  @unsettled.push(amendment)
  @save()
}

pub fn Journal.settle(edit self, amendment: Amendment) {
  @unsettled.retain(other => other != amendment)
  @save()
}

// Returns the total of an amendment that could still be applied to this version of the order.
pub fn Journal.unconfirmed_cases(self, butcher: Butcher, order: Order) -> Cases? {
  amendment = try @unsettled.first_where(sent => {
    sent.butcher == butcher and sent.order.id == order.id and sent.order.version == order.version
  })

  amendment.cases
}
