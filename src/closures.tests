import error
import system { FakeDisk }
import server/rules

with Fs, Disk, FileInfo, FileControl = FakeDisk.new()

test "the store refuses a change that kiosks wouldn't hear of" {
  with saved_state.Store = database.open_in("data") {
    step = each(-1, 0, 1)
    was_saved = {
      database.change(rules.no_caller(), (state, tx) => {
        tx.skip_proof()
        state.closures.insert("lift", Closure { by: "ann", since: tx.now })
        state.version += step
      })

      true
    } catch error.Error(_) {
      false
    }

    expect was_saved == (step == 1)
    expect database.state().closures.has("lift") == was_saved
  }
}
