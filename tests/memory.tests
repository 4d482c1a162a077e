import sim
import waituntil { Runtime, emit, wait_until }

// A cue that shares its memory with the test's own copy.
type Asset = Frozen<List<u8>>

const asset_size = 1000

fn new_asset() -> Asset { Frozen.of(List.filled(asset_size, u8(0))) }

// Editing a Frozen copies it only if something else refers to it. So this can ask just once.
fn is_held(edit asset: Asset) -> Bool {
  sim.bytes_allocated(() => asset.edit_value(bytes => { bytes[0] = 1 })) >= asset_size
}

test "a script is freed when its run finishes, however many others are asleep" {
  crowd = each(0, 100)
  var game = Runtime<Asset>.new(), asset = new_asset()
  sleeper = game.define([wait_until(false)])
  for _ in 0..crowd { game.start(sleeper) }
  game.start(game.define([emit(asset)]))
  _ = game.tick()
  expect not is_held(edit asset)
  expect game.running == crowd  // This keeps the runtime itself from being freed any sooner.
}
