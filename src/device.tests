import ./volume { Geometry }

fn device_allowing(steps: Size) -> Device {
  Device.new(Volume.new(Geometry { block_size: 2, block_count: 4 }), steps)
}

test "a driver may use its whole allowance, and not one step more" {
  var device = device_allowing(5)
  expect device.write(3, [1, 2])
  device.meter.spend(3)
  expect device.read(3) == [1, 2]
  expect device.read(3) fails :overrun
  expect device.write(3, [9, 9]) fails :overrun
  expect device.volume.block(3).bytes() == [1, 2]
}

test "an access beyond the device is refused, noted and charged for" {
  var device = device_allowing(5)
  expect device.read(4) is none
  expect not device.write(70, [1, 2])
  expect device.meter.first_stray_block == 4
  expect device.meter.steps == 2
  expect device.volume.written_blocks().is_empty()
}
