// The table's file, which the door keeps open.
import io
import ./door { Slots }
import ./layout

// Fails if the file exists, since the door would never see a file that took its place.
pub fn create(path: Path, size: u32) {
  require size > 0

  io.save_new(path, layout.encode(List.filled(size, door.blank)))
}

// Waits for any update to end, so as not to mix slots from before and after it.
pub fn read(path: Path) -> Slots {
  file = io.open(path)
  file.lock(shared: true)
  layout.decode(file.read_all())
}
