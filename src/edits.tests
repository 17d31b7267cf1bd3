// A helper for the tests of files that change while they're served.
import file_details
import io
import sim { Sim }

// Overwrites part of a file in place, and leaves its size and modification time as they were.
pub fn edit_secretly(file: io.File, at: Size = 0) {
  Sim.delay(1000)  // The disk's clock moves on. A fake disk calls this too, so it can't sleep.
  before = file.stat()
  file.write_at(at, "new")
  file_details.set_metadata(file, modified: before.modified)
  expect file.stat() == before
}
