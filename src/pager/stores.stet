// Numbered pages on the disk, with checksums and atomic commits.
//
// A folder has two files. `tiles` is a row of slots, each of which holds a page. `manifest` says
// which slot has each page, and holds the caller's *root*, which is whatever else it wants saved.
//
// A page that has changed goes to a slot that the manifest doesn't name, and a commit replaces the
// manifest. So a crash leaves the last commit untouched. The next writer only has to cut off any
// slots that were added after it.
import crc
import ./chart_files { ChartFiles, Damaged }
import ./manifests { Manifest, Stored }
import ./slots { Slots }

// Slots start at multiples of this, so that a torn write can't reach the slot next to it.
pub const disk_block_size = 4096

// The manifest also names the pages that have been written since the last commit.
pub type Store { pub readonly files: ChartFiles, pub readonly manifest: Manifest, pub slots: Slots }

pub fn Store.open_to_read(path: Path) -> Store {
  (files, manifest) = ChartFiles.open_to_read(path)
  Store { files, manifest, slots: Slots.new() }
}

// Waits for any other writer to finish.
pub fn Store.open_to_write(path: Path) -> Store {
  (files, manifest) = ChartFiles.open_to_write(path)
  Store.begin_turn(files, manifest)
}

// Lets other writers in until there are no readers, and returns the store as they left it.
pub fn Store.wait_out_of_turn(take self) -> Store {
  (files, manifest) = (take @files).wait_out_of_turn()
  Store.begin_turn(files, manifest)
}

fn Store.begin_turn(take files: ChartFiles, take manifest: Manifest) -> Store {
  var store = Store { files, manifest, slots: Slots.new() }
  store.cut_off_unsynced_slots()
  store.retire_unused_slots()
  store.free_retired_slots()
  store
}

// A page that was never written is all zeros.
pub fn Store.read(self, number: Int) -> List<u8> {
  stored = @manifest.pages.get(number) else return List.filled(@manifest.page_size, u8(0))
  found = @files.tiles.read_exact(stored.slot * @slot_size(), @manifest.page_size)
  contents = found else fail Damaged.page(number)
  if crc.crc32c(0, contents) != stored.checksum { fail Damaged.page(number) }
  contents
}

pub fn Store.write(edit self, number: Int, contents: [u8]) {
  slot = @slots.choose(number, @manifest.pages.get(number)?.slot)
  @files.tiles.write_at(slot * @slot_size(), contents)
  @manifest.pages[number] = Stored { slot, checksum: crc.crc32c(0, contents) }
}

// The page then reads as zeros.
pub fn Store.drop_page(edit self, number: Int) {
  if @manifest.pages.swap_remove(number) is some(stored) { @slots.leave(stored.slot) }
}

pub fn Store.commit(edit self, take root: List<u8>) {
  @manifest.synced_slots = @slots.count
  @manifest.root = root
  @files.save(@manifest)

  @slots.note_commit()
  @free_retired_slots()
}

// If there's no reader now, then every later one will see the last commit or a newer one.
pub fn Store.free_retired_slots(edit self, wait: Duration = 0s) {
  if not @files.finds_no_readers(wait) { return }
  @files.check_tiles_are_ours()
  @slots.free_retired()
}

// Shortens `tiles`, if it has more slots than this. No commit or reader may need the rest.
pub fn Store.cut_to(self, slot_count: Size) {
  size = slot_count * @slot_size()
  if @files.tiles.size() > size { @files.tiles.resize(size) }
}

// Space that a file gained in a sync that failed stays lost, even if it's written and synced again,
// until it's cut off. No reader needs these slots: either no commit has named them, or `compact`
// outwaited the readers of those that did, and was stopped before it cut them off itself.
fn Store.cut_off_unsynced_slots(self) {
  if @manifest.synced_slots is some(synced_slots) { @cut_to(synced_slots) }
}

fn Store.retire_unused_slots(edit self) {
  file_size = @files.tiles.size()
  for number, stored in @manifest.pages {
    if stored.slot * @slot_size() + @manifest.page_size > file_size { fail Damaged.page(number) }
  }

  @slots = Slots.of(file_size.ceil_div(@slot_size()), @manifest)
}

fn Store.slot_size(self) -> Int { @manifest.page_size.round_up(disk_block_size) }
