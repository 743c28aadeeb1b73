// Numbered pages in a file, with a cache and atomic commits.
//
// A folder has two files. `tiles` is a row of slots, each of which holds a page. `manifest` says
// which slot has each page, and holds the caller's *root*, which is whatever else it wants saved.
//
// A page that has changed goes to a slot that the manifest doesn't name, and a commit replaces the
// manifest. So a crash leaves the last commit untouched. The next writer only has to cut off any
// slots that were added after it.
import crc
import io
import lru
import ./pager/chart_files { ChartFiles, Damaged }
import ./pager/manifests { Manifest, PageSize, Stored }
import ./pager/slots { Slots }

// Slots start at multiples of this, so that a torn write can't reach the slot next to it.
const disk_block_size = 4096

// How long `compact` keeps other writers waiting while it waits for readers.
const patience = 1s

pub type CachePages = Int where it >= 1

data Page { contents: List<u8>, is_dirty: Bool }

// What every page holds, for proofs. One that isn't listed is all zeros.
pub spec data Contents { page_size: PageSize, pages: SpecMap<Int, List<u8>> }

pub spec fn Contents.page(self, number: Int) -> [u8] {
  @pages.get(number) else repeated_byte(0, @page_size)
}

// Once a writer's call has failed, drop the Pager. The files still hold a whole commit. A reader
// may go on to other pages.
pub type Pager {
  files: ChartFiles,
  manifest: Manifest,
  cache: lru.Lru<Int, Page>,
  cache_pages: CachePages,
  slots: Slots,
  // What the pages ought to hold, after the edits so far. No proof can know what's in a file, so
  // this starts blank. But claims are proved for every value of it, including the true one.
  pub readonly contents: ProofOnly<Contents>,
  // Whether each page that's been handed out was as in `contents`. That it always is, even after a
  // restart, is only tested, so claims about a chart have this as their condition.
  pub readonly is_faithful: ProofOnly<Bool> = proof_only(true),
}

// Fails with `exists`, and changes nothing, if the folder has any part of a chart.
pub fn create(path: Path, page_size: PageSize, root: [u8]) {
  chart_files.create(path, Manifest { page_size, pages: Map(), root: copy root, synced_slots: 0 })
}

pub fn Pager.open_to_read(path: Path, cache_pages: CachePages) -> Pager {
  (files, manifest) = ChartFiles.open_to_read(path)
  Pager.new(files, manifest, cache_pages)
}

// Waits for any other writer to finish.
pub fn Pager.open_to_write(path: Path, cache_pages: CachePages) -> Pager {
  (files, manifest) = ChartFiles.open_to_write(path)
  var pager = Pager.new(files, manifest, cache_pages)
  pager.find_free_slots()
  pager
}

fn Pager.new(take files: ChartFiles, take manifest: Manifest, cache_pages: CachePages) -> Pager {
  Pager {
    files,
    contents: proof_only(Contents { page_size: manifest.page_size, pages: SpecMap() }),
    manifest,
    cache: lru.Lru.new(cache_pages, 0),
    cache_pages,
    slots: Slots.new(),
  }
}

// A writer does this at the start of its turn.
fn Pager.find_free_slots(edit self) {
  @cut_off_unsynced_slots()
  @retire_unused_slots()
  @free_retired_slots()
}

pub fn Pager.root(self) -> [u8] { @manifest.root }
pub fn Pager.page_size(self) -> PageSize { @manifest.page_size }

// A page that was never written is all zeros.
pub fn Pager.read_page<T: Owned, E>(edit self, number: Int, look: fn([u8]) -> T fails E) -> T {
  index = @hand_out(number)
  look(@cache.value(index).contents)
}

pub fn Pager.edit_page(edit self, number: Int, change: fn(edit [u8])) {
  require @files.is_writer()

  index = @hand_out(number)
  edit page = @cache.value(index)
  page.is_dirty = true
  change(edit page.contents)
  @contents =
    proof_only(Contents { ..@contents, pages: @contents.pages.with_entry(number, page.contents) })
}

// Like `cached`, and notes for proofs whether the page is what it ought to be.
fn Pager.hand_out(edit self, number: Int) -> Int {
  claim identical(@contents, old @contents)
  claim if fails { @is_faithful == old @is_faithful }
  claim if succeeds {
    0 <= result < @cache.entries.size
      and @is_faithful
        == (old @is_faithful and @cache.entries[result].value.contents == @contents.page(number))
  }

  index = @cached(number)
  @is_faithful = proof_only(@is_faithful and @cache.value(index).contents == @contents.page(number))
  index
}

// Makes every edit so far durable, together with a new root.
pub fn Pager.commit(edit self, take root: List<u8>) {
  require @files.is_writer()

  // The manifest is only replaced once the pages that it names are on the disk.
  claim before io.Folder.save(_, _, _) { io.File.sync returned _ }
  claim before io.File.write_at(_, _, _) { io.File.sync never called }
  claim if succeeds { io.Folder.save returned _ }

  // What's saved has this root, and is synced too.
  claim before io.Folder.save(_, _, written, _, is_durable) {
    is_durable
      and any Manifest.sealed(manifest) returned sealed {
        sealed == written and manifest.root == root
      }
  }

  for _ in 0..@cache.size() {
    (number, page) = @cache.pop_oldest() else panic("the cache has as many pages as it says")
    if page.is_dirty { @write(number, page.contents) }
    _ = @cache.put(number, Page { ..page, is_dirty: false }, 0)
  }

  @manifest.synced_slots = @slots.count
  @manifest.root = root
  @files.save(@manifest)

  @slots.note_commit()
  @free_retired_slots()
}

// How many pages are stored, and the space that they take.
pub data Usage { pages: Size, bytes: Size }

// Shrinks `tiles` to a slot for each page that isn't all zeros. Holds one page in memory at a time.
pub fn Pager.compact(take self) -> Usage {
  var pager = self
  while not pager.try_compact() {
    (files, manifest) = (take pager.files).wait_out_of_turn()
    pager = Pager.new(files, manifest, 1)
    pager.find_free_slots()
  }

  Usage { pages: pager.manifest.pages.size, bytes: pager.files.tiles.size() }
}

// Returns false if a reader was in the way. Each stage ends in a commit, and only the next one uses
// the slots that it left.
fn Pager.try_compact(edit self) -> Bool {
  claim before Pager.commit(_, root) { root == old @manifest.root }

  // The file is only cut once the pages that were moved have been saved.
  claim before io.File.resize(_, _) {
    Pager.move_pages_below returned _
      and after Pager.move_pages_below returned _ { Pager.commit returned _ }
  }

  @drop_blank_pages()
  @commit(@root())
  needed = @manifest.pages.size
  if @slots.count == needed { return true }

  if not @outwait_readers() { return false }
  @move_pages_below(needed)
  @commit(@root())

  // The manifest gives up the slots before the file does. If it counted more than the file has, a
  // later writer wouldn't cut off those that a failed sync had spoiled.
  if not @outwait_readers() { return false }
  @slots.shrink_to(needed)
  @commit(@root())
  @cut_off_unsynced_slots()
  @files.tiles.sync()
  true
}

// A page that isn't stored reads as zeros, so one that's all zeros needs no slot.
fn Pager.drop_blank_pages(edit self) {
  claim every number, stored in old @manifest.pages {
    @manifest.pages.get(number) == stored
      or any Pager.read(_, page) returned contents {
        page == number and every byte in contents { byte == 0 }
      }
  }

  for number, stored in copy @manifest.pages {
    if @read(number).all(byte => byte == 0) {
      _ = @manifest.pages.swap_remove(number)
      @slots.leave(stored.slot)
    }
  }
}

fn Pager.move_pages_below(edit self, end: Size) {
  claim before Pager.write(_, number, contents) { Pager.read(_, number) returned contents }

  @slots.stop_using_from(end)
  for number, stored in copy @manifest.pages {
    if stored.slot >= end { @write(number, @read(number)) }
  }
}

// Returns whether every slot that the last commit doesn't need is now free.
fn Pager.outwait_readers(edit self) -> Bool {
  if @slots.has_retired() { @free_retired_slots(wait: patience) }
  not @slots.has_retired()
}

fn Pager.slot_size(self) -> Int { @page_size().round_up(disk_block_size) }

// Space that a file gained in a sync that failed stays lost, even if it's written and synced again,
// until it's cut off. No reader needs these slots: either no commit has named them, or `compact`
// outwaited the readers of those that did.
fn Pager.cut_off_unsynced_slots(self) {
  synced_slots = @manifest.synced_slots else return
  synced_size = synced_slots * @slot_size()
  if @files.tiles.size() > synced_size { @files.tiles.resize(synced_size) }
}

fn Pager.retire_unused_slots(edit self) {
  file_size = @files.tiles.size()
  for number, stored in @manifest.pages {
    if stored.slot * @slot_size() + @page_size() > file_size { fail Damaged.page(number) }
  }

  @slots = Slots.of(file_size.ceil_div(@slot_size()), @manifest)
}

// If there's no reader now, then every later one will see the last commit or a newer one.
fn Pager.free_retired_slots(edit self, wait: Duration = 0s) {
  if not @files.finds_no_readers(wait) { return }
  @files.check_tiles_are_ours()
  @slots.free_retired()
}

// Brings a page into the cache, and returns its index there.
fn Pager.cached(edit self, number: Int) -> Int {
  if @cache.find_index(number) is some(index) { return index }

  if @cache.size() == @cache_pages and @cache.pop_oldest() is some((oldest, page)) {
    if page.is_dirty { @write(oldest, page.contents) }
  }

  _ = @cache.put(number, Page { contents: @read(number), is_dirty: false }, 0)
  @cache.find_index(number) else panic("the page was just cached")
}

fn Pager.read(self, number: Int) -> List<u8> {
  stored = @manifest.pages.get(number) else return List.filled(@page_size(), u8(0))
  found = @files.tiles.read_exact(stored.slot * @slot_size(), @page_size())
  contents = found else fail Damaged.page(number)
  if crc.crc32c(0, contents) != stored.checksum { fail Damaged.page(number) }
  contents
}

fn Pager.write(edit self, number: Int, contents: [u8]) {
  slot = @slots.choose(number, @manifest.pages.get(number)?.slot)
  @files.tiles.write_at(slot * @slot_size(), contents)
  @manifest.pages[number] = Stored { slot, checksum: crc.crc32c(0, contents) }
}
