// A driver's only way to a volume. It counts steps, and notes accesses beyond the last block.
import ./block { Block }
import ./volume { Volume }

// Why a driver didn't finish its operations.
pub type Stop =
  | overrun      // It went past its step allowance.
  | hang         // It neither answered nor took a step in time.
  | crash(Text)  // It died or broke the protocol, as the text says.

pub type Device {
  pub readonly volume: Volume,
  pub readonly allowance: Size,
  pub readonly steps: Size = 0,
  pub readonly first_stray_block: Int? = none,
}
  // No driver gets more steps than it was allowed.
  claim @steps <= @allowance
  claim every method { @allowance == old @allowance }

pub fn Device.new(take volume: Volume, allowance: Size) -> Device { Device { volume, allowance } }

// The device as a run that counted its own steps has left it.
pub fn Device.after(
  take volume: Volume,
  allowance: Size,
  steps: Size,
  first_stray_block: Int?,
) -> Device {
  require steps <= allowance

  Device { volume, allowance, steps, first_stray_block }
}

pub fn Device.spend(edit self, steps: Size) {
  claim if old @steps + steps > @allowance { fails :overrun } else { succeeds }
  claim @steps == min(old @steps + steps, @allowance)

  if steps > @allowance - @steps {
    @steps = @allowance
    fail Stop.overrun
  }

  @steps += steps
}

// Charges a step for an access, and returns whether the block exists.
fn Device.access(edit self, number: Int) -> Bool {
  @spend(1)
  exists = 0 <= number < @volume.geometry.block_count
  if not exists and @first_stray_block is none { @first_stray_block = number }
  exists
}

// Returns none if there's no such block.
pub fn Device.read(edit self, number: Int) -> List<u8>? {
  claim if old @steps < @allowance { succeeds and @steps == old @steps + 1 } else { fails :overrun }

  if @access(number) { @volume.block(number).bytes() } else { none }
}

// Returns false if there's no such block.
pub fn Device.write(edit self, number: Int, take contents: List<u8>) -> Bool {
  claim if old @steps < @allowance { succeeds and @steps == old @steps + 1 } else { fails :overrun }
  claim if fails { identical(@volume, old @volume) }

  if not @access(number) { return false }
  @volume.write_block(number, Block.of(contents))
  true
}
