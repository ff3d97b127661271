import system { FakeDisk }
import server/saved_state
import server/saved_state_disk
import ./helpers { small_setup }

with Fs, Disk, FileInfo, FileControl = FakeDisk.new()

// A check that was turned down for damage wouldn't be sent again, and its gauge would stay trusted.
test "a check needs no record that's on disk" {
  var opened = saved_state_disk.open_in(database, "data")
  opened.fail_reads("bore")
  with saved_state.Store = edit opened {
    database.change(rules.no_caller(), (state, _) => commands.adopt(edit state, small_setup()))
    var board = Board()
    for (size, reply) in [(1000, "OK good"), (1000, "OK good"), (1, "OK failed")] {
      expect respond(edit board, "CHECK bore {size}") == reply
    }
  }
}
