// A supplied driver's only way to a volume. Each access is metered.
import ./block { Block }
import ./meter { Meter }
import ./volume { Volume }

pub data Device { volume: Volume, meter: Meter }

pub fn Device.new(take volume: Volume, allowance: Size) -> Device {
  Device { volume, meter: Meter.new(allowance) }
}

// Returns none if there's no such block.
pub fn Device.read(edit self, number: Int) -> List<u8>? {
  claim if old @meter.steps < old @meter.allowance {
    succeeds and @meter.steps == old @meter.steps + 1
  } else {
    fails :overrun
  }

  if @meter.access(number, @volume.geometry.block_count) {
    @volume.block(number).bytes()
  } else {
    none
  }
}

// Returns false if there's no such block.
pub fn Device.write(edit self, number: Int, take contents: List<u8>) -> Bool {
  claim if old @meter.steps < old @meter.allowance {
    succeeds and @meter.steps == old @meter.steps + 1
  } else {
    fails :overrun
  }

  claim if fails { identical(@volume, old @volume) }

  if not @meter.access(number, @volume.geometry.block_count) { return false }
  @volume.write_block(number, Block.of(contents))
  true
}
