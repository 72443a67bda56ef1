// What a plan has to stay within, besides its budget: the supplies and the stock.

// A supply's is in watts, and a stock's is in units.
pub type Amount = Int where it >= 0

// A supply, or an upgrade's stock.
pub data Limit {
  name: Text,
  available: Amount,
  hookup: Size? = none,  // a position in the valley's hookups, or none for a stock
  fed_by: Size? = none,  // a position in the valley's limits
  depth: Size = 0,       // how many supplies are above it
}

// The supplies and then the stocks, in the order of valley.json.
pub data Limits { all: List<Limit> } where all.all(limit => is_fed_rightly(limit, all))

// Only a supply is fed, by one of the same hookup, and never in a loop.
fn is_fed_rightly(limit: Limit, all: [Limit]) -> Bool {
  at = limit.fed_by else return true
  above = all.get(at) else return false
  limit.hookup is not none and above.hookup == limit.hookup and above.depth < limit.depth
}

// A limit, and every supply above it.
pub fn Limits.chain(self, limit: Size) -> List<Size> {
  var chain = List<Size>(), next: Size? = limit
  while next is some(at) {
    chain.push(at)
    next = @all[at].fed_by
  }

  chain
}
