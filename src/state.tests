import error
import system { FakeDisk }
import server/rules

with Fs, Disk, FileInfo, FileControl = FakeDisk.new()

test "the store refuses a change that kiosks wouldn't hear of" {
  with saved_state.Store = database.open_in("data") {
    step = each(-1, 0, 1)
    is_wait = each(false, true)
    was_saved = {
      database.change(rules.no_caller(), (state, tx) => {
        tx.skip_proof()
        if is_wait {
          state.waits.insert("lift", Wait { seconds: 60, by: "ann", since: tx.now })
        } else {
          state.closures.insert("lift", Closure { by: "ann", since: tx.now })
        }

        state.version += step
      })

      true
    } catch error.Error(_) {
      false
    }

    expect was_saved == (step == 1)
    expect database.state().closures.has("lift") == (was_saved and not is_wait)
    expect database.state().waits.has("lift") == (was_saved and is_wait)
  }
}
