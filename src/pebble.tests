import ./volume { Geometry, Volume }

// Runs the script on a new, mounted volume, and returns the replies to it.
fn replies_to(script: [Operation]) -> List<Reply> {
  geometry = Geometry { block_size: format.block_size, block_count: format.block_count }
  var device = Device.new(Volume.new(geometry), 100_000)
  var whole: List<Operation> = [:format, :mount]
  whole.extend(script)
  transcript = run(each(Care.all), whole, edit device)
  expect transcript.stop is none and device.meter.first_stray_block is none
  copy transcript.replies[2..]
}

test "a file reads back after it's overwritten and extended past its direct blocks" {
  first = List.filled_by(700, i => u8(i % 251))
  second = List.filled_by(2000, i => u8(i % 241))
  replies = replies_to([
    :make_folder("/D"),
    :create("/D/F", first),
    :write("/D/F", 600, second),
    :unmount,
    :mount,
    :read("/D/F", 9999),
    :read("/D/F", 2),
    :size("/D/F"),
  ])

  expect replies[5..] == [:contents(concat([first[..600], second])), :contents([0, 1]), :size(2600)]
}

test "a folder grows past one block, and forgets what's removed" {
  var script = List.filled_by(20, i => Operation.create("/F{i}", []))
  script.extend([:remove("/F0"), :size("/F0"), :list("/", 0)])
  names = List.filled_by(19, i => "F{i + 1}".into_bytes())
  expect replies_to(script)[20..] == [:done, :error(:missing), :names(names)]
}

test "removing a file frees its blocks, and a full volume says so" {
  large = List.filled(100 * payload_size, u8(7))
  replies = replies_to([
    :create("/A", large),
    :create("/B", large),
    :remove("/A"),
    :create("/C", large),
    :create("/D", large),
  ])

  expect replies == [:done, :done, :done, :done, :error(:full)]
}
