// What a plan has to stay within, besides its budget: the supplies and the stock.

// A supply's is in watts, and a stock's is in units.
pub type Amount = Int where it >= 0

// A supply's hookup is a position in the valley's hookups. A stock is an upgrade's.
pub type LimitKind = supply(hookup: Size) | stock

pub data Limit {
  name: Text,
  kind: LimitKind,
  available: Amount,
  fed_by: Size? = none,  // a position in the valley's limits
  depth: Size = 0,       // how many supplies are above it
}

// The supplies and then the stocks, in the order of valley.json.
pub data Limits { all: List<Limit> } where all.all(limit => is_fed_rightly(limit, all))

// Only a supply is fed, by one of the same hookup, and never in a loop.
fn is_fed_rightly(limit: Limit, all: [Limit]) -> Bool {
  at = limit.fed_by else return true
  above = all.get(at) else return false
  limit.kind is :supply(_) and above.kind == limit.kind and above.depth < limit.depth
}

// `upper` is the limit `lower`, or a supply anywhere above it.
pub spec fn Limits.feeds(self, upper: Int, lower: Int) -> Bool {
  claim if result {
    0 <= upper < @all.size and 0 <= lower < @all.size and @all[upper].kind == @all[lower].kind
  }

  claim if result { @all[upper].depth <= @all[lower].depth }
  decreases if 0 <= lower < @all.size { @all[lower].depth } else { 0 }

  0 <= lower < @all.size
    and (upper == lower or (@all[lower].fed_by is some(above) and @feeds(upper, above)))
}

// A limit, and every supply above it.
pub fn Limits.chain(self, limit: Size) -> List<Size> {
  claim every upper in 0..@all.size { result.has(upper) == @feeds(upper, limit) }

  var chain = List<Size>(), next: Size? = limit
  while next is some(at) {
    invariant every upper in 0..@all.size {
      @feeds(upper, limit) == (chain.has(upper) or (next is some(rest) and @feeds(upper, rest)))
    }

    chain.push(at)
    next = @all[at].fed_by
  }

  chain
}
