// How much of a battery its dead lithium has taken up.
import ./stock

// In tenths of a percent, which is how it's shown.
pub type Health = Int where 0 <= it <= 1000

pub const perfect: Health = 1000

pub fn health_of(dead: stock.Units, could_hold: stock.Units) -> Health {
  claim if could_hold == 0 or dead == 0 { result == perfect }
  claim if 0 < could_hold <= dead { result == 0 }

  // Otherwise it's 100% less the dead share, to the nearest tenth.
  claim if dead < could_hold {
    2 * (result * could_hold - 1000 * (could_hold - dead)).abs() <= could_hold
  }

  if could_hold == 0 { return perfect }
  (max(could_hold - dead, 0) * perfect + could_hold / 2) / could_hold
}

pub fn describe(health: Health) -> Text { "{health / 10}.{health % 10}%" }
