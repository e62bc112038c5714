// The breaths that she has taken at each floe since its crate was last won, as they're saved.
import storage
import ./rules/floe { Floe }
import ./rules/hunt { Breaths }

// A browser has no lock on its storage. With a slot for each floe, two tabs that save at the same
// moment can't lose each other's counts.
live dawn = storage.slot<Breaths>("breaths/dawn", 0)
live noon = storage.slot<Breaths>("breaths/noon", 0)
live shelf = storage.slot<Breaths>("breaths/shelf", 0)
live squall = storage.slot<Breaths>("breaths/squall", 0)
live dusk = storage.slot<Breaths>("breaths/dusk", 0)
live aurora = storage.slot<Breaths>("breaths/aurora", 0)
live nursery = storage.slot<Breaths>("breaths/nursery", 0)
live sleeper = storage.slot<Breaths>("breaths/sleeper", 0)
live hush = storage.slot<Breaths>("breaths/hush", 0)

pub fn saved_at(floe: Floe) -> Breaths {
  match floe {
    :dawn => @dawn.value
    :noon => @noon.value
    :shelf => @shelf.value
    :squall => @squall.value
    :dusk => @dusk.value
    :aurora => @aurora.value
    :nursery => @nursery.value
    :sleeper => @sleeper.value
    :hush => @hush.value
  }
}

pub fn save(floe: Floe, count: Breaths) {
  match floe {
    :dawn => @dawn.set(count)
    :noon => @noon.set(count)
    :shelf => @shelf.set(count)
    :squall => @squall.set(count)
    :dusk => @dusk.set(count)
    :aurora => @aurora.set(count)
    :nursery => @nursery.set(count)
    :sleeper => @sleeper.set(count)
    :hush => @hush.set(count)
  }
}
