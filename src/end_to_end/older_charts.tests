// Charts that earlier builds saved.
import server/scenarios { write_file }
import ../main { output, with_machine }
import ./compacting { expect_compacted }

// The built program saved these after `create 65 2`, `add 0,0 64,1 --steps 0` and
// `dredge 0,0 --steps 0`. The first is from before manifests had `synced_slots`.
const first_manifest: [u8] = embed "../samples/manifest-1"
const second_manifest: [u8] = embed "../samples/manifest-2"

// The three slots that it wrote, which are zeros but for one cell each.
fn sample_tiles() -> List<u8> {
  var tiles = List.filled(3 * 32_768, u8(0))
  tiles.store_le64(0, 2)
  tiles.store_le64(0x8200, 0x0001_0040_0000_0002)
  tiles.store_le64(0x1_0000, 3)
  tiles
}

test "a chart that an earlier build saved still answers, and resumes its waves" with scenarios {
  with_machine(() => {
    write_file("c/manifest", each(first_manifest, second_manifest))
    write_file("c/tiles", sample_tiles())
    if each(false, true) { expect_compacted("c", "2 tiles", 64) }
    expect output("c status")
      == "65 by 2, 1 shoal, unsettled: 1 clearing and 1 spreading, in 2 tiles\n"
    expect output("c at 0,0 64,1")
      == "0,0: distance unknown, unsettled\n64,1: distance 0, shoal 64,1, settled\n"
    expect output("c settle") == "took 131 steps, settled\n"
    expect output("c at 0,0") == "0,0: distance 65, shoal 64,1, settled\n"
  })
}
