// The pages that were used last. One that has been changed is written to the Store when it has to
// make room, or before a commit.
import lru
import ./stores { Store }

pub type CachePages = Int where it >= 1
pub data Page { contents: List<u8>, is_dirty: Bool }
pub type Cache { pages: lru.Lru<Int, Page> }

pub fn Cache.new(max_pages: CachePages) -> Cache { Cache { pages: lru.Lru.new(max_pages, 0) } }

pub fn Cache.size(self) -> Int { @pages.size() }

// The index is good until the next `fetch` or `write_back`.
pub fn Cache.page(self, index: Int) -> edit Page { @pages.value(index) }

// Brings a page into the cache, and returns its index. This is inline since `show` calls it for
// every cell.
pub inline fn Cache.fetch(edit self, edit store: Store, number: Int) -> Int {
  if @pages.find_index(number) is some(index) { return index }

  if @size() == @pages.max_entries and @pages.pop_oldest() is some((oldest, page)) {
    if page.is_dirty { store.write(oldest, page.contents) }
  }

  _ = @pages.put(number, Page { contents: store.read(number), is_dirty: false }, 0)
  @pages.find_index(number) else panic("the page was just cached")
}

// Writes the changed pages, from the least recently used on, which decides the slots that they get.
// An Lru only tells that order by giving up its oldest entry. So each page is popped and put back
// as the newest, and after a full round they're all in their old order.
pub fn Cache.write_back(edit self, edit store: Store) {
  for _ in 0..@size() {
    (number, page) = @pages.pop_oldest() else panic("the cache has as many pages as it says")
    if page.is_dirty { store.write(number, page.contents) }
    _ = @pages.put(number, Page { ..page, is_dirty: false }, 0)
  }
}
