// Numbered pages in a file, with a cache and atomic commits.
//
// The Pager keeps the pages that are in use in a Cache, and the rest in a Store. Those and their
// parts are in pager/.
part pager/compacting

import io
import ./pager/caches { Cache, CachePages }
import ./pager/chart_files
import ./pager/manifests { Manifest, PageSize }
import ./pager/stores { Store }

// What every page holds, for proofs. One that isn't listed is all zeros.
pub spec data Contents { page_size: PageSize, pages: SpecMap<Int, List<u8>> }

pub spec fn Contents.page(self, number: Int) -> [u8] {
  @pages.get(number) else repeated_byte(0, @page_size)
}

// Once a writer's call has failed, drop the Pager. The files still hold a whole commit. A reader
// may go on to other pages.
pub type Pager {
  store: Store,
  cache: Cache,
  // What the pages ought to hold, after the edits so far. No proof can know what's in a file, so
  // this starts blank. But claims are proved for every value of it, including the true one.
  pub readonly contents: ProofOnly<Contents>,
  // Whether each page that's been handed out was as in `contents`. That it always is, even after a
  // restart, is only tested, so claims about a chart have this as their condition.
  pub readonly is_faithful: ProofOnly<Bool> = proof_only(true),
}

// Fails with `exists`, and changes nothing, if the folder has any part of a chart.
pub fn create(path: Path, page_size: PageSize, root: [u8]) {
  chart_files.create(path, Manifest { page_size, pages: Map(), root: copy root, synced_slots: 0 })
}

pub fn Pager.open_to_read(path: Path, cache_pages: CachePages) -> Pager {
  Pager.of(Store.open_to_read(path), cache_pages)
}

// Waits for any other writer to finish.
pub fn Pager.open_to_write(path: Path, cache_pages: CachePages) -> Pager {
  Pager.of(Store.open_to_write(path), cache_pages)
}

fn Pager.of(take store: Store, cache_pages: CachePages) -> Pager {
  Pager {
    contents: proof_only(Contents { page_size: store.manifest.page_size, pages: SpecMap() }),
    store,
    cache: Cache.new(cache_pages),
  }
}

pub fn Pager.root(self) -> [u8] { @store.manifest.root }
pub fn Pager.page_size(self) -> PageSize { @store.manifest.page_size }

// A page that was never written is all zeros.
pub fn Pager.read_page<T: Owned, E>(edit self, number: Int, look: fn([u8]) -> T fails E) -> T {
  index = @hand_out(number)
  look(@cache.page(index).contents)
}

pub fn Pager.edit_page(edit self, number: Int, change: fn(edit [u8])) {
  require @store.files.is_writer()

  index = @hand_out(number)
  edit page = @cache.page(index)
  page.is_dirty = true
  change(edit page.contents)
  @contents =
    proof_only(Contents { ..@contents, pages: @contents.pages.with_entry(number, page.contents) })
}

// Returns the page's index in the cache, and notes for proofs whether the page is what it ought to
// be.
fn Pager.hand_out(edit self, number: Int) -> Int {
  claim identical(@contents, old @contents)
  claim if fails { @is_faithful == old @is_faithful }
  claim if succeeds {
    0 <= result < @cache.size()
      and @is_faithful
        == (old @is_faithful and @cache.page(result).contents == @contents.page(number))
  }

  index = @cache.fetch(edit @store, number)
  @is_faithful = proof_only(@is_faithful and @cache.page(index).contents == @contents.page(number))
  index
}

// Makes every edit so far durable, together with a new root.
pub fn Pager.commit(edit self, take root: List<u8>) {
  require @store.files.is_writer()

  // The manifest is only replaced once the pages that it names are on the disk.
  claim before io.Folder.save(_, _, _) { io.File.sync returned _ }
  claim before io.File.write_at(_, _, _) { io.File.sync never called }
  claim if succeeds { io.Folder.save returned _ }

  // What's saved has this root, and is synced too.
  claim before io.Folder.save(_, _, written, _, is_durable) {
    is_durable
      and any Manifest.sealed(manifest) returned sealed {
        sealed == written and manifest.root == root
      }
  }

  @cache.write_back(edit @store)
  @store.commit(root)
}
