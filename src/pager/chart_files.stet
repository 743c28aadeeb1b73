// A chart's two files, and the locks that let several commands use them.
//
// Writers take turns, by a lock on the folder. A reader keeps the commit that it opened, and holds
// a shared lock on `tiles`, which only stops writers from reusing slots. Neither waits for the
// other, except that `compact` waits for readers, since it can't do without those slots.
//
// The folder is opened once, and its files are only reached through that. So if it's moved or
// replaced, a command stays with the one that it began on.
import file_details
import io
import ./manifests { Manifest }

pub type Damaged = manifest | page(Int)

pub Damaged is Shown {
  fn text(self) -> LogLine {
    match self {
      :manifest => "the chart's manifest is damaged"
      :page(number) => "tile {number} of the chart is damaged"
    }
  }
}

pub data NoChart {}

pub NoChart is Shown {
  fn text(self) -> LogLine { "there's no chart there (make one with create)" }
}

pub data SharedTiles {}

pub SharedTiles is Shown {
  fn text(self) -> LogLine {
    "the chart shares its tiles with another folder through a hard link, so a change would ruin that one (a plain copy, made with cp -r, will work)"
  }
}

pub type ChartFiles { folder: io.Folder, pub readonly tiles: io.File, writer_lock: io.Lock? }

// Fails with `exists`, and changes nothing, if the folder has any part of a chart.
pub fn create(path: Path, manifest: Manifest) {
  io.make_folders(path)
  folder = io.Folder.open_to_edit(path)

  // The first look saves waiting for a writer, and the second finds a chart that was made
  // meanwhile.
  check_has_no_manifest(folder)
  _turn = folder.lock()
  check_has_no_manifest(folder)
  tiles = folder.open_to_write("tiles")

  // An empty one is what an interrupted `create` leaves.
  if tiles.size() > 0 { fail tiles.error(:exists) }
  folder.save_new("manifest", manifest.sealed())
}

fn check_has_no_manifest(folder: io.Folder) {
  if folder.exists("manifest") { fail folder.error("manifest", :exists) }
}

pub fn ChartFiles.open_to_read(path: Path) -> (ChartFiles, Manifest) {
  folder = open_chart_folder(path, to_edit: false)

  // The lock has to come before the manifest is read.
  tiles = folder.open("tiles")
  tiles.lock(shared: true)
  manifest = load_manifest(folder)
  (ChartFiles { folder, tiles, writer_lock: none }, manifest)
}

// Waits for any other writer to finish.
pub fn ChartFiles.open_to_write(path: Path) -> (ChartFiles, Manifest) {
  take_turn(open_chart_folder(path, to_edit: true))
}

fn take_turn(take folder: io.Folder) -> (ChartFiles, Manifest) {
  writer_lock = folder.lock()
  manifest = load_manifest(folder)
  tiles = folder.open_to_write("tiles", create: false)
  files = ChartFiles { folder, tiles, writer_lock }
  files.check_tiles_are_ours()
  (files, manifest)
}

fn open_chart_folder(path: Path, to_edit: Bool) -> io.Folder {
  folder = (if to_edit {
    io.Folder.open_to_edit(path)
  } else {
    io.Folder.open_to_read(path)
  }) catch io.Error { reason: :missing | :not_folder, .. } {
    fail NoChart {}
  }

  if not folder.exists("manifest") { fail NoChart {} }
  folder
}

fn load_manifest(folder: io.Folder) -> Manifest {
  sealed = folder.read("manifest")

  // A writer that was killed may have replaced the manifest without making that durable. A power
  // cut could then take back what a reader has answered, or bring back slots that a writer has
  // reused.
  folder.sync()
  Manifest.unseal(sealed) else fail Damaged.manifest
}

pub fn ChartFiles.is_writer(self) -> Bool { @writer_lock is not none }

// Makes what's been written to `tiles` durable, and then replaces the manifest.
pub fn ChartFiles.save(self, manifest: Manifest) {
  @tiles.sync()
  @check_tiles_are_ours()
  @folder.save("manifest", manifest.sealed())
}

// Another folder's manifest may need any slot of a file that it has too. A link or a move can come
// at any time, so this is checked again before each commit, and before any slots are freed.
pub fn ChartFiles.check_tiles_are_ours(self) {
  if file_details.metadata_of(@tiles).links > 1 { fail SharedTiles {} }
  named = @folder.stat("tiles") else fail @tiles.error(:missing)
  if not named.is_same_file(@tiles.stat()) { fail @tiles.error(:changed) }
}

// Whether a moment with no readers comes within this time.
pub fn ChartFiles.finds_no_readers(self, wait: Duration) -> Bool {
  @tiles.lock(wait: wait) catch io.Error { reason: :busy, .. } { return false }
  @tiles.unlock()
  true
}

// A reader may stay for good, so this lets other writers in until there are no readers, and then
// takes a new turn.
pub fn ChartFiles.wait_out_of_turn(take self) -> (ChartFiles, Manifest) {
  folder = @end_turn()
  folder.open_to_write("tiles", create: false).lock()
  take_turn(folder)
}

fn ChartFiles.end_turn(take self) -> io.Folder { take @folder }
