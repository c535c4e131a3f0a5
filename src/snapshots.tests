import random
import system { FakeDisk }
import tasks
import server/rules
import ./model { World }
import ./state { Batch, Report, Stamp }

with Fs, Disk, FileInfo, FileControl = FakeDisk.new()

// Commits a batch that closes, reopens or sets the wait of a few ids, and does the same to the
// world.
fn commit_some(edit world: World, edit rng: random.Rng, airport: Terminal) -> Int {
  var batch = Batch { close: [], reopen: [] }
  for id in model.link_and_shop_ids(world.file).filter(_ => rng.below(6) == 0) {
    if rng.below(2) == 0 {
      world.set_wait(id, rng.below(4))
      batch.waits.push(Report { id, seconds: world.waits.get(id) })
    } else if world.closed.add(id) {
      batch.close.push(id)
    } else {
      world.closed.swap_remove(id)
      batch.reopen.push(id)
    }
  }

  database.change(rules.no_caller(), (saved, tx) => saved.apply(airport, batch, Stamp {
    by: "ann",
    at: tx.now,
  }))
}

fn expect_conditions_of(world: World, snapshot: Snapshot, airport: Terminal) {
  for id, serial in airport.serials {
    expect snapshot.conditions.closed.has(serial) == world.closed.has(id)
    expect snapshot.conditions.wait_at(serial) == world.wait(id)
  }
}

// At each version, no kiosk may ask, or one, which makes the shared copy, or others too, which get
// it.
test "every kiosk's snapshot has the latest closures and waits, whether it's new or shared" {
  var rng = random.new(each(0..20))
  var world = World { ..model.random_world(edit rng), closed: Set() }
  airport = world.file.to_terminal()
  with saved_state.Store = database.open_in("data"), Snapshots = new_cache() {
    var version = 0, asked = 0, versions_asked_for = 0
    for _ in 0..30 {
      kiosks = rng.below(4)
      for snapshot in tasks.map_index(kiosks, _ => latest(airport)) {
        expect snapshot.version == version
        expect_conditions_of(world, snapshot, airport)
      }

      asked += kiosks
      if kiosks > 0 { versions_asked_for += 1 }
      version = commit_some(edit world, edit rng, airport)
    }

    // Each copy was made once, so the other kiosks did get the shared one.
    expect Snapshots.put.calls.size == versions_asked_for and asked > versions_asked_for
  }
}
