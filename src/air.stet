// The smoke over the valley, in two layers: the lower air that people breathe, and the upper air
// above the lid. It's counted in whole micrograms, so rounding can't make or lose any.
import ./grid { Exits }

pub type Micrograms = Int where it >= 0

const share_bits = 48
pub const whole_share = 1 << share_bits

// A fraction from 0 to 1, in parts of `whole_share`.
pub type Share = Int where 0 <= it <= whole_share

// The shares of a cell's smoke that leave by each side in one step, in the order of `Side`.
pub type Drift = [Share; 4] where it[0] + it[1] + it[2] + it[3] <= whole_share

// The shares of the lower smoke that go up, and of the upper smoke that come down.
pub data Exchange { up: Share = 0, down: Share = 0 }

pub type Air {
  pub readonly lower: List<Micrograms>,
  pub readonly upper: List<Micrograms>,
  pub readonly emitted: Micrograms = 0,
  pub readonly settled: Micrograms = 0,
  pub readonly blown_out: Micrograms = 0,
}
  claim @lower.size == @upper.size
  // Smoke is never made or lost.
  claim @emitted == @lower.sum() + @upper.sum() + @settled + @blown_out

pub fn Air.clean(cell_count: Size) -> Air {
  claim result.emitted == 0

  Air { lower: List.filled(cell_count, 0), upper: List.filled(cell_count, 0) }
}

// Adds smoke to the lower air of each cell.
pub fn Air.emit(edit self, smoke: [Micrograms]) {
  require smoke.size == @lower.size
  claim @emitted == old @emitted + smoke.sum()

  for cell, amount in smoke {
    @lower[cell] += amount
    @emitted += amount
  }
}

// Moves smoke across the lid, whether it leaks through or the lid itself moves.
pub fn Air.exchange(edit self, exchange: Exchange) {
  // Each cell keeps all its smoke, in one layer or the other.
  claim @lower.size == (old @lower).size
  claim every cell in 0..@lower.size {
    @lower[cell] + @upper[cell] == (old @lower)[cell] + (old @upper)[cell]
  }

  claim every cell in 0..@lower.size {
    @lower[cell]
      == (old @lower)[cell]
        - portion((old @lower)[cell], exchange.up)
        + portion((old @upper)[cell], exchange.down)
  }

  claim @emitted == old @emitted and @settled == old @settled

  for cell in 0..@lower.size {
    rising = portion(@lower[cell], exchange.up) - portion(@upper[cell], exchange.down)
    @lower[cell] -= rising
    @upper[cell] += rising
  }
}

// Drops a share of the lower smoke on the ground.
pub fn Air.settle(edit self, share: Share) {
  claim @emitted == old @emitted

  for cell in 0..@lower.size {
    amount = portion(@lower[cell], share)
    @lower[cell] -= amount
    @settled += amount
  }
}

pub fn Air.drift_lower(edit self, exits: [Exits], drift: Drift) {
  claim @emitted == old @emitted

  @blown_out += drift_layer(edit @lower, exits, drift)
}

pub fn Air.drift_upper(edit self, exits: [Exits], drift: Drift) {
  claim @emitted == old @emitted

  @blown_out += drift_layer(edit @upper, exits, drift)
}

// Moves smoke between neighboring cells, and returns how much left the valley.
fn drift_layer(edit layer: List<Micrograms>, exits: [Exits], drift: Drift) -> Micrograms {
  require exits.size == layer.size
  claim layer.size == (old layer).size
  claim layer.sum() + result == (old layer).sum()

  var next: List<Micrograms> = List.filled(layer.size, 0), blown_out = 0
  for cell, smoke in layer {
    invariant next.sum() + blown_out == layer[..cell].sum()

    var staying = smoke
    for side in 0..4 {
      invariant next.sum() + blown_out + staying == layer[..cell].sum() + smoke

      amount = portion(smoke, drift[side])
      staying -= amount
      if exits[cell][side] is some(to) { next[Int(to)] += amount } else { blown_out += amount }
    }

    next[cell] += staying
  }

  layer = next
  blown_out
}

// Rounds down, so portions never add up to more than there is.
fn portion(smoke: Micrograms, share: Share) -> Micrograms {
  claim result == smoke * share / whole_share

  Int((i128(smoke) * i128(share)) >> share_bits)
}
