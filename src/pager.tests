import system { FakeDisk }
import tasks
import ./pager/chart_files { Damaged }
import ./pager/stores { disk_block_size }

with Fs, Disk, FileInfo, FileControl = FakeDisk.new()

type PageNumber = Int where 0 <= it < 4
type SmallCache = Int where 1 <= it <= 5
type Action = fill(PageNumber, u8) | commit(u8) | abandon

fn Pager.fill(edit self, number: Int, byte: u8) {
  @edit_page(number, (edit contents) => contents.fill(byte))
}

// The byte that fills each of the four pages.
fn Pager.fillings(edit self) -> List<u8> {
  List.filled_by(4, number => {
    contents = @read_page(number, page => copy page)
    expect contents.size == 8 and contents.all(byte => byte == contents[0])
    contents[0]
  })
}

fn saved_fillings() -> List<u8> {
  var pager = Pager.open_to_read("c", 2)
  pager.fillings()
}

// Puts one byte in all four pages and the root.
fn write_all(byte: u8) {
  var pager = Pager.open_to_write("c", 2)
  for number in 0..4 { pager.fill(number, byte) }
  pager.commit([byte])
}

fn create_ones() {
  create("c", 8, [0])
  write_all(1)
}

test "a pager keeps what was committed, and nothing else" (
  actions: List<Action>,
  cache_pages: SmallCache,
) {
  create("c", 8, [0])
  var pager = Pager.open_to_write("c", cache_pages)
  var current = List.filled(4, u8(0)), committed = List.filled(4, u8(0)), root: u8 = 0
  for action in actions {
    match action {
      :fill(number, byte) => {
        pager.fill(number, byte)
        current[number] = byte
      }
      :commit(byte) => {
        pager.commit([byte])
        (committed, root) = (current, byte)
      }
      :abandon => {
        _ = take pager
        pager = Pager.open_to_write("c", cache_pages)
        current = committed
        expect pager.root() == [root] and pager.fillings() == committed
      }
    }

    expect pager.cache.size() <= cache_pages
  }

  expect pager.fillings() == current

  // Slots are reused, so no page ever needs more than two.
  expect io.read("c/tiles").size <= 8 * disk_block_size
}

test "a power cut leaves one whole commit, and no older than the last that returned" {
  create_ones()
  Disk.power_loss_after = each(0..30)
  var acknowledged: u8 = 1
  {
    var pager = Pager.open_to_write("c", 2)
    for version in u8(2)..=3 {
      for number in 0..4 { pager.fill(number, version) }
      pager.commit([version])
      acknowledged = version
    }
  } catch io.Error(_) {}

  Disk.restart(each(0..10))
  var pager = Pager.open_to_write("c", 2)
  version = pager.root()[0]
  expect acknowledged <= version <= acknowledged + 1
  expect pager.fillings() == List.filled(4, version)
}

test "a reader keeps its commit while writers go on, and its slots are reused once it has gone" {
  create_ones()
  var reader = Pager.open_to_read("c", 1)
  for version in u8(2)..=4 { write_all(version) }
  expect reader.root() == [1] and reader.fillings() == [1, 1, 1, 1]
  expect saved_fillings() == [4, 4, 4, 4]

  _ = take reader
  size = io.read("c/tiles").size
  for version in u8(5)..=9 { write_all(version) }
  expect io.read("c/tiles").size == size
}

test "a reader doesn't wait for a writer, and keeps slots past the last that's in use" {
  create_ones()
  write_all(2)
  var writer = Pager.open_to_write("c", 2)
  var reader = Pager.open_to_read("c", 1)

  // These go back to the first four slots, which were free before the reader came.
  for number in 0..4 { writer.fill(number, 3) }
  writer.commit([3])
  expect every _, stored in writer.store.manifest.pages { stored.slot < 4 }
  _ = take writer

  write_all(4)
  expect reader.fillings() == [2, 2, 2, 2] and saved_fillings() == [4, 4, 4, 4]
}

test "writers take turns" {
  create_ones()
  _ = simulate(only: [], () => tasks.map_index(3, _ => {
    var pager = Pager.open_to_write("c", 2)
    next = pager.fillings()[0] + 1
    _ = tasks.sleep(1ms)
    pager.fill(0, next)
    pager.commit([next])
    next
  }))

  expect saved_fillings() == [4, 1, 1, 1]
}

test "a writer doesn't save over another chart's files that were moved into its folder" {
  create_ones()
  create("backup", 8, [9])
  var pager = Pager.open_to_write("c", 2)
  pager.fill(0, 2)
  for name in ["manifest", "tiles"] {
    io.rename("c/{name}", "old_{name}")
    io.rename("backup/{name}", "c/{name}")
  }

  expect pager.commit([2]) fails io.Error { reason: :changed, .. }
  expect Pager.open_to_read("c", 1).root() == [9] and saved_fillings() == [0, 0, 0, 0]
}

test "a changed byte or a short file is reported" {
  create_ones()
  name = each("c/manifest", "c/tiles")
  at = each(0..8)
  if each(true, false) { Fs.files[name][at] ^= 0x10 } else { Fs.files[name].truncate(at) }
  expect saved_fillings() fails Damaged(_)
}

type FileState = missing | empty | written

test "create takes a folder that holds nothing of a chart, and leaves any other as it was" {
  (manifest, tiles) = (each(FileState.all), each(FileState.all))
  for (name, state) in [("c/manifest", manifest), ("c/tiles", tiles)] {
    if state is not :missing {
      Fs.files[name] = if state is :empty { [] } else { [7] }
    }
  }

  if manifest is :missing and tiles is not :written {
    create("c", 8, [])
    expect saved_fillings() == [0, 0, 0, 0]
  } else {
    before = copy Fs.files
    expect create("c", 8, []) fails io.Error { reason: :exists, .. }
    expect Fs.files == before
  }
}

test "create is refused at once, even while a writer has its turn" {
  create_ones()
  _writer = Pager.open_to_write("c", 1)
  started = Clock.monotonic()
  expect create("c", 8, []) fails io.Error { reason: :exists, .. }
  expect Clock.monotonic() - started < 1s
}

test "a tiles file that was cut short anywhere stops a writer" {
  create_ones()
  size = Fs.files["c/tiles"].size
  lost = each(1, 7, 8, disk_block_size, size)
  Fs.files["c/tiles"].truncate(size - lost)
  expect Pager.open_to_write("c", 2) fails Damaged(_)
}

test "a change to any byte of the manifest is reported" {
  create_ones()
  for at in 0..Fs.files["c/manifest"].size {
    Fs.files["c/manifest"][at] ^= 1
    expect saved_fillings() fails Damaged.manifest
    Fs.files["c/manifest"][at] ^= 1
  }
}

test "pages from an older commit are reported" {
  create_ones()
  older = copy Fs.files["c/tiles"]
  for version in u8(2)..=3 { write_all(version) }
  Fs.files["c/tiles"] = older
  expect saved_fillings() fails Damaged.page(0)
}

test "no two pages share a disk block, so a torn write can't reach a saved one" {
  create_ones()
  expect Fs.files["c/tiles"].chunks(4096).map(block => block.count(byte => byte == 1))
    == [8, 8, 8, 8]
}

// What goes wrong for one writer. The numbers count the syncs or changes that work first.
type Mishap = nothing | failed_sync(Syncs) | failed_change(Changes) | full_disk | no_commit
type Syncs = Int where 0 <= it < 4
type Changes = Int where 0 <= it < 10

// Compacting takes three commits, so its mishap may be put off by whole ranges of those numbers.
type Delay = Int where 0 <= it < 3

type Event =
  | write(List<PageNumber>, Mishap)
  | blank(PageNumber)
  | compact(Mishap, Delay)
  | open_reader
  | close_reader
  | drop_cache
  | power_cut

type Events = List<Event> where it.size <= 12

// Returns what `work` did, or false if it failed.
fn despite<E>(mishap: Mishap, delay: Delay, work: fn() -> Bool fails E | io.Error) -> Bool {
  free_bytes = Fs.free_bytes
  match mishap {
    :failed_sync(good) => Fs.syncs_before_failure = good + 4 * delay
    :failed_change(good) => Fs.failing_changes = [good + 10 * delay]
    :full_disk => Fs.free_bytes = 4
    :nothing | :no_commit => {}
  }

  is_reported = work() catch io.Error(_) { false }
  Fs.syncs_before_failure = none
  Fs.failing_changes = []
  Fs.free_bytes = free_bytes
  is_reported
}

// Returns whether the commit was reported.
fn write_despite(mishap: Mishap, numbers: [PageNumber], byte: u8) -> Bool {
  despite(mishap, 0, () => {
    var pager = Pager.open_to_write("c", 1)
    for number in numbers { pager.fill(number, byte) }
    if mishap is not :no_commit { pager.commit([byte]) }
    mishap is not :no_commit
  })
}

// Returns whether it finished.
fn compact_despite(mishap: Mishap, delay: Delay) -> Bool {
  despite(mishap, delay, () => {
    var pager = Pager.open_to_write("c", 1)
    pager.try_compact()
  })
}

// A commit that was reported has to last, and each reader has to keep the one that it opened.
fn check_history(events: [Event]) {
  create("c", 8, [0])
  var saved = List.filled(4, u8(0)), readers = List<(Pager, List<u8>)>()
  for index, event in events + [:power_cut] {
    match event {
      :write(numbers, mishap) => {
        byte = u8(index + 1)
        wanted = List.filled_by(4, number => if numbers.has(number) { byte } else { saved[number] })
        is_reported = write_despite(mishap, numbers, byte)
        expect is_reported or mishap is not :nothing

        // A commit that failed may still have been made.
        if is_reported or saved_fillings() == wanted { saved = wanted }
      }
      :blank(number) => {
        expect write_despite(:nothing, [number], 0)
        saved[number] = 0
      }
      :compact(mishap, delay) => if compact_despite(mishap, delay) {
        expect io.read("c/tiles").size.ceil_div(disk_block_size) == saved.count(byte => byte != 0)
      } else {
        expect mishap is not :nothing or not readers.is_empty()
      }
      :open_reader => readers.push((Pager.open_to_read("c", 1), saved))
      :close_reader => _ = readers.pop()
      :drop_cache => Disk.drop_cache()
      :power_cut => {
        readers.clear()
        Disk.restart(index)
      }
    }

    expect saved_fillings() == saved
    for edit reader in readers { expect reader.0.fillings() == reader.1 }
  }
}

test "whatever earlier writers met, a reported commit lasts" (events: Events) {
  check_history(events)
}

test "space that a failed writer took is safe to reuse, even if a reader was there" {
  mishap: Mishap =
    each(:failed_sync(each(0..4)), :failed_change(each(0..10)), :full_disk, :no_commit)
  all: List<PageNumber> = [0, 1, 2, 3]

  check_history([
    :write(all, :nothing),
    :write([0], :nothing),
    each(:open_reader, :drop_cache),
    :write(all, mishap),
    :write([2], :nothing),
    :close_reader,
    :write(all, :nothing),
  ])
}

test "after compacting has failed anywhere, a writer that fails too still spoils nothing" {
  mishap: Mishap = each(:failed_sync(each(0..4)), :failed_change(each(0..10)), :full_disk)
  all: List<PageNumber> = [0, 1, 2, 3]

  check_history([
    :write(all, :nothing),
    :write(all, :nothing),
    :blank(1),
    :compact(mishap, each(0..3)),
    each(:open_reader, :drop_cache),
    :write(all, :failed_sync(1)),
    :write(all, :nothing),
  ])
}
