// The butchers' orders, as their servers give them.
import json { Json }
import time { Date }
import ./projection { Kg, Lot }

pub type Butcher = first | second

pub const max_cases = 1_000_000
pub type Cases = Int where 0 <= it <= max_cases
pub type CaseWeight = Kg where 0 < it <= 1_000

// One delivery of a standing order. Its version goes up with each amendment that's answered.
pub data Order {
  id: Text,
  version: Int,
  cut: Text,
  delivery: Date,
  use_by: Date,
  cutoff: Moment,
  case_kg: CaseWeight,
  cases: Cases,
}

pub Order is Json

pub fn Order.is_open(self, now: Moment) -> Bool { now < @cutoff }

// Returns the meat that this order would bring with this many cases.
pub fn Order.lot(self, cases: Cases) -> Lot {
  Lot { arrives: @delivery, use_by: @use_by, weight: @case_kg * cases }
}

// Asks for a new total, and not for a difference. It only applies to this version of the order, so
// it takes effect at most once, however often it's sent.
pub data Amendment { butcher: Butcher, order: Order, cases: Cases }
pub Amendment is Json

// It could be applied to this order. The butchers may use the same ids, so an id isn't enough.
pub fn Amendment.is_for(self, butcher: Butcher, order: Order) -> Bool {
  @butcher == butcher and @order.id == order.id and @order.version == order.version
}

// Why an amendment didn't end with the order as it stands: it was turned away, got no clear answer
// or was never sent. `is_gone` means that the butcher said that he has no such order.
pub data Setback { reason: Text, is_gone: Bool = false }

pub type Answer =
  | stands(Order)     // This is the order now, and no copy of the amendment can change it later.
  | failed(Setback)   // The amendment had no effect.
  | unknown(Setback)  // It may have had an effect, or may still have one.

pub fn Answer.is_gone(self) -> Bool {
  match self {
    :stands(_) => false
    :failed(setback) | :unknown(setback) => setback.is_gone
  }
}

pub data Exchange { amendment: Amendment, answer: Answer }

pub fn Amendment.is_granted(self, answer: Answer) -> Bool {
  answer is :stands(order) and order == Order { ..@order, cases: @cases, version: order.version }
}
