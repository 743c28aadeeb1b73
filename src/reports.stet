// What the commands print.
import ./chart { Header }

pub fn pending_work(header: Header) -> Text {
  if header.backlogs.is_empty() { return "settled" }

  backlogs = header.backlogs.values()
  clearing = backlogs.sum(backlog => backlog.clearing)
  spreading = backlogs.sum(backlog => backlog.spreading)
  tiles = backlogs.size.with_noun("tile", "tiles")
  "unsettled: {clearing.with_commas()} clearing and {spreading.with_commas()} spreading, in {tiles}"
}

pub fn status(header: Header) -> Text {
  shoals = header.shoals.with_noun("shoal", "shoals")
  "{header.tiling.width} by {header.tiling.height}, {shoals}, {pending_work(header)}"
}
