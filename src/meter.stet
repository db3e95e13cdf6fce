// Counts a driver's steps, and notes accesses beyond the last block.
import ./operations { Stop }
import ./volume { BlockCount }

pub type Meter {
  pub readonly allowance: Size,
  pub readonly steps: Size = 0,
  pub readonly first_stray_block: Int? = none,
  pub readonly is_exceeded: Bool = false,  // It has refused a step.
}
  // No driver gets more steps than it was allowed.
  claim @steps <= @allowance
  claim every method { @allowance == old @allowance }

pub fn Meter.new(allowance: Size) -> Meter { Meter { allowance } }

// The meter as a run that counted its own steps has left it.
pub fn Meter.after(allowance: Size, steps: Size, first_stray_block: Int?) -> Meter {
  require steps <= allowance

  Meter { allowance, steps, first_stray_block }
}

pub fn Meter.spend(edit self, steps: Size) {
  claim if old @steps + steps > @allowance { fails :overrun } else { succeeds }
  claim @steps == min(old @steps + steps, @allowance)
  claim @is_exceeded == (old @is_exceeded or fails)

  if steps > @allowance - @steps {
    @steps = @allowance
    @is_exceeded = true
    fail Stop.overrun
  }

  @steps += steps
}

// Charges a step for an access, and returns whether the block exists.
pub fn Meter.access(edit self, number: Int, block_count: BlockCount) -> Bool {
  claim if old @steps < @allowance { succeeds and @steps == old @steps + 1 } else { fails :overrun }
  claim if succeeds { result == (0 <= number < block_count) }

  @spend(1)
  exists = 0 <= number < block_count
  if not exists and @first_stray_block is none { @first_stray_block = number }
  exists
}
