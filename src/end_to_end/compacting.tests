// `compact`.
import server/scenarios { read_file_bytes }
import ../main { output, with_chart, with_machine }

pub fn file_size(name: Str) -> Int {
  read_file_bytes(name)?.size else panic("the chart has this file")
}

// Compacts a chart, which then has to take just the space that was printed.
pub fn expect_compacted(folder: Str, tiles: Str, kibibytes: Int) {
  expect output("{folder} compact") == "compacted to {tiles}, {kibibytes} KiB\n"
  expect file_size("{folder}/tiles") == kibibytes * 1024
}

test "compact leaves the tiles that are in use, and a dredged chart as small as a new one"
    with scenarios {
  with_machine(() => {
    expect output("sound create 200 70") == ""
    new_manifest = read_file_bytes("sound/manifest")
    expect output("sound add 5,5 --steps 0")
      == "added 1 shoal\ntook 0 steps, unsettled: 0 clearing and 1 spreading, in 1 tile\n"
    expect_compacted("sound", "1 tile", 32)
    expect output("sound settle") == "took 14,000 steps, settled\n"
    for _ in 0..2 { expect_compacted("sound", "8 tiles", 256) }
    expect output("sound at 199,69 5,5")
      == "199,69: distance 258, shoal 5,5, settled\n5,5: distance 0, shoal 5,5, settled\n"
    expect output("sound dredge 5,5") == "dredged 1 shoal\ntook 14,000 steps, settled\n"
    expect_compacted("sound", "0 tiles", 0)
    expect read_file_bytes("sound/manifest") == new_manifest
  })
}

test "compact changes no answer, and keeps a tile that has only pending work" with scenarios {
  with_chart(() => {
    _ = output("c add 0,0")
    (work, tiles, kibibytes) = each(
      ("add 68,0", "2 tiles", 64),
      ("add 68,0 --steps 9", "2 tiles", 64),
      ("dredge 0,0 --steps 100", "2 tiles", 64),
      ("dredge 0,0 --steps 209", "1 tile", 32),
    )
    _ = output("c {work}")
    queries = ["status", "show", "at 0,0 34,1 69,2", "route 0,2 69,2", "plan 1,2 69,2"]
    before = queries.map(query => output("c {query}"))
    expect_compacted("c", tiles, kibibytes)
    expect queries.map(query => output("c {query}")) == before
  })
}
