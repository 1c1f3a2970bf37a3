import system { FakeDisk }
import server/rules
import server/saved_state
import server/saved_state_disk
import ./breakages
import ./cuts { SentCut }
import ./dispatch
import ./fixtures { set_up_small_shop, stamp }
import ./state { database }
import ./tools

// The store has room for a few rows in each change, and not for a list of the holds.
test "a cut or a breakage takes no more room, however many holds its part has"
    with Fs, Disk, FileInfo, FileControl = FakeDisk.new() {
  is_cut_first = each(true, false)
  options = saved_state.Options { max_change_bytes: 2_048 }
  with saved_state.Store = saved_state_disk.open_in(database, "data", options) {
    database.change(rules.no_caller(), (state, _) => set_up_small_shop(edit state))
    job = database.change(rules.no_caller(), (state, tx) => {
      dispatch.claim_job(edit state, edit tx, stamp("cell"), ["D1"], 1) else panic("there's no job")
    })

    for number in 0..200 {
      tool = "{number}".pad_end(64, 'x')
      database.change(rules.no_caller(), (state, _) => tools.register(edit state, tool, "drill", 0))
      for is_cut in [is_cut_first, not is_cut_first] {
        database.change(rules.no_caller(), (state, _) => if is_cut {
          cuts.report(edit state, stamp(), job, [SentCut { serial: "A-00001", tool }])
        } else {
          breakages.record_breakage(edit state, stamp(), tool)
        })
      }
    }

    expect store.read_state(database.state(), state => held_for(state, "A-00001")).size == 200
  }
}
