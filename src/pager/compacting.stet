// Gives back the space that no page uses.
part of pager

// How long `compact` keeps other writers waiting while it waits for readers.
const patience = 1s

// How many pages are stored, and the space that they take.
pub data Usage { pages: Size, bytes: Size }

// Shrinks `tiles` to a slot for each page that isn't all zeros. Holds one page in memory at a time.
pub fn Pager.compact(take self) -> Usage {
  var pager = self
  while not pager.try_compact() { pager = Pager.of((take pager.store).wait_out_of_turn(), 1) }

  Usage { pages: pager.store.manifest.pages.size, bytes: pager.store.files.tiles.size() }
}

// Returns false if a reader was in the way. Each stage ends in a commit, and only the next one uses
// the slots that it left.
fn Pager.try_compact(edit self) -> Bool {
  claim before Pager.commit(_, root) { root == old @store.manifest.root }

  // The file is only cut once the pages that were moved have been saved.
  claim before io.File.resize(_, _) {
    Pager.move_pages_below returned _
      and after Pager.move_pages_below returned _ { Pager.commit returned _ }
  }

  @drop_blank_pages()
  @commit(@root())
  needed = @store.manifest.pages.size
  if @store.slots.count == needed { return true }

  if not @outwait_readers() { return false }
  @move_pages_below(needed)
  @commit(@root())

  // The manifest gives up the slots before the file does. If it counted more than the file has, a
  // later writer wouldn't cut off those that a failed sync had spoiled.
  if not @outwait_readers() { return false }
  @store.slots.shrink_to(needed)
  @commit(@root())
  @store.cut_to(needed)
  @store.files.tiles.sync()
  true
}

// A page that isn't stored reads as zeros, so one that's all zeros needs no slot.
fn Pager.drop_blank_pages(edit self) {
  claim every number, stored in old @store.manifest.pages {
    @store.manifest.pages.get(number) == stored
      or any Store.read(_, page) returned contents {
        page == number and every byte in contents { byte == 0 }
      }
  }

  for number in @store.manifest.pages.keys() {
    if @store.read(number).all(byte => byte == 0) { @store.drop_page(number) }
  }
}

fn Pager.move_pages_below(edit self, end: Size) {
  claim before Store.write(_, number, contents) { Store.read(_, number) returned contents }

  @store.slots.stop_using_from(end)
  for number, stored in copy @store.manifest.pages {
    if stored.slot >= end { @store.write(number, @store.read(number)) }
  }
}

// Returns whether every slot that the last commit doesn't need is now free.
fn Pager.outwait_readers(edit self) -> Bool {
  if @store.slots.has_retired() { @store.free_retired_slots(wait: patience) }
  not @store.slots.has_retired()
}
