// These use the helpers of pager.tests, whose histories also try compacting among failing writers.
import system { FakeDisk }
import tasks
import ./chart_files { Damaged }
import ./stores { disk_block_size }

with Fs, Disk, FileInfo, FileControl = FakeDisk.new()

fn compact(folder: Path) -> Usage { Pager.open_to_write(folder, 1).compact() }

// Commits these bytes to the four pages.
fn write_each(fillings: [u8]) {
  var pager = Pager.open_to_write("c", 2)
  for number, byte in fillings { pager.fill(number, byte) }
  pager.commit([7])
}

// Pages 1 and 3 are in use, in the last four of eight slots.
fn create_sparse() {
  create_ones()
  write_each([0, 2, 0, 3])
}

// The file has to end in the last slot that's needed, and the pages have to be as they were.
fn expect_compact(usage: Usage, fillings: [u8]) {
  expect usage == Usage { pages: fillings.count(byte => byte != 0), bytes: io.read("c/tiles").size }
  expect usage.bytes.ceil_div(disk_block_size) == usage.pages
  expect saved_fillings() == fillings
}

test "compacting keeps just the pages that aren't all zeros, wherever they are" {
  create("c", 8, [0])
  fillings = List.filled_by(4, number => each(0, u8(number + 1)))
  for _ in 0..each(0..3) { write_all(9) }
  write_each(fillings)
  for _ in 0..2 { expect_compact(compact("c"), fillings) }

  Disk.restart(0)
  expect_compact(compact("c"), fillings)
  expect Pager.open_to_read("c", 1).root() == [7]
  write_all(8)
  expect saved_fillings() == [8, 8, 8, 8]
}

test "one byte anywhere keeps a page" {
  create("c", 8, [0])
  at = each(0..8)
  var pager = Pager.open_to_write("c", 1)
  pager.edit_page(0, (edit contents) => contents[at] = 1)
  pager.commit([0])
  _ = take pager
  expect compact("c").pages == 1
}

test "a power cut while compacting loses nothing, and compacting again finishes" {
  create_sparse()
  Disk.power_loss_after = each(0..40)
  usage: Usage? = compact("c") catch io.Error(_) { none }
  Disk.restart(each(0..10))
  expect saved_fillings() == [0, 2, 0, 3]
  expect_compact(usage else compact("c"), [0, 2, 0, 3])
}

test "compacting reports a damaged page, even a blank one, and changes nothing" {
  create_sparse()
  number = each(0..4)
  slot = Pager.open_to_read("c", 1).store.manifest.pages[number].slot
  Fs.files["c/tiles"][slot * disk_block_size] ^= 2
  before = copy Fs.files
  expect compact("c") fails Damaged.page(number)
  expect Fs.files == before
}

test "compacting waits for a reader, and meanwhile holds up no other reader or writer" {
  create_ones()
  var reader = Pager.open_to_read("c", 1)
  write_each([0, 2, 0, 3])
  (_, usage) = simulate(
    only: [],
    () => tasks.all(
      () => {
        _ = tasks.sleep(each(1ms, 5s))
        expect saved_fillings() == [0, 2, 0, 3]
        write_each([4, 0, 0, 5])
        expect reader.fillings() == [1, 1, 1, 1]
        reader.store.files.tiles.unlock()
      },
      () => compact("c"),
    ),
  )

  expect_compact(usage, [4, 0, 0, 5])
}

test "a writer that's waiting, for its turn or for a reader, stays with a folder that's replaced" {
  create_sparse()
  create("new", 8, [0])
  new_files = ["manifest", "tiles"].map(name => io.read("new/{name}"))
  var holder: Pager? = if each(true, false) {
    Pager.open_to_write("c", 1)
  } else {
    Pager.open_to_read("c", 1)
  }

  (_, usage) = simulate(
    only: [],
    () => tasks.all(
      () => {
        _ = tasks.sleep(5s)
        io.rename("c", "old")
        io.rename("new", "c")
        holder = none
      },
      () => compact("c"),
    ),
  )

  expect ["manifest", "tiles"].map(name => io.read("c/{name}")) == new_files
  io.rename("c", "new")
  io.rename("old", "c")
  expect_compact(usage, [0, 2, 0, 3])
}

test "a reader that comes at any point of compacting keeps its pages" {
  create_sparse()
  (usage, _) = simulate(
    only: [],
    () => tasks.all(
      () => compact("c"),
      () => {
        for _ in 0..each(0..12) { _ = tasks.yield_now() }
        var reader = Pager.open_to_read("c", 1)
        _ = tasks.sleep(each(100ms, 5s))
        expect reader.fillings() == [0, 2, 0, 3]
      },
    ),
  )

  expect_compact(usage, [0, 2, 0, 3])
}

test "compacting doesn't wait for a reader if there's nothing to give back" {
  create_ones()
  var reader = Pager.open_to_read("c", 1)
  expect_compact(compact("c"), [1, 1, 1, 1])
  expect reader.fillings() == [1, 1, 1, 1]
}
