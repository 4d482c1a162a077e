import sim
import waituntil { Instance, Operand, Runtime, after, emit, me, race, wait_until, when }

// A cue that shares its memory with the test's own copy.
type Asset = Frozen<List<u8>>

const asset_size = 1000

fn new_asset() -> Asset { Frozen.of(List.filled(asset_size, u8(0))) }

// Editing a Frozen copies it only if something else refers to it. So this can ask just once.
fn is_held(edit asset: Asset) -> Bool {
  sim.bytes_allocated(() => asset.edit_value(bytes => { bytes[0] = 1 })) >= asset_size
}

test "a script is freed when its run finishes, however many others are asleep" {
  crowd = each(0, 100)
  var game = Runtime<Asset>.new(), asset = new_asset()
  sleeper = game.define([wait_until(false)])
  for _ in 0..crowd { game.start(sleeper) }
  game.start(game.define([emit(asset)]))
  _ = game.tick()
  expect not is_held(edit asset)
  expect game.running == crowd  // This keeps the runtime itself from being freed any sooner.
}

type Few = u8 where it < 4

// A script is started that many times, with a timer of that kind. The others pick a run or a unit.
type Deed = start(Few, Few) | stop(u8) | hit(Few) | delete(Few) | tick

test "the runtime holds a script for just as long as one of its runs lasts" (deeds: List<Deed>) {
  var game = Runtime<Asset>.new(), scripts = List<(Asset, List<Instance>)>()
  is_hit = game.add_field(false)
  units = List.filled_by(4, _ => game.create())
  sleeper = game.define([wait_until(false)])
  for _ in 0..each(0, 100) { game.start(sleeper) }
  for deed in deeds {
    match deed {
      :start(count, timer) => {
        (asset, frames) = (new_asset(), [0, 2, 100, 5000][timer])
        script = game.define([race([when(me().field(is_hit), []), after(frames, [])]), emit(asset)])
        scripts.push((asset, List.filled_by(count, n => game.start(script, units[n]))))
      }
      :stop(which) => {
        runs = scripts.flat_map(((_, runs)) => runs)
        if not runs.is_empty() { game.stop(runs[Int(which) % runs.size]) }
      }
      :hit(unit) => game.set_field(units[unit], is_hit, true) catch :missing(_) {}
      :delete(unit) => game.delete(units[unit])
      :tick => _ = game.tick()
    }
  }

  for edit script in scripts {
    expect is_held(edit script.0) == script.1.any(run => game.is_running(run))
  }
}
