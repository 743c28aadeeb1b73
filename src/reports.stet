// What the commands print.
import ./chart { Header }
import ./geometry { Spot }
import ./pager { Usage }
import ./plans { Plan }
import ./routes { Clearance }
import ./soundings { Nearest, Sounding }

pub fn pending_work(header: Header) -> Text {
  claim (result == "settled") == header.backlogs.is_empty()
  claim result == "settled" or result.starts_with("unsettled: ")

  if header.backlogs.is_empty() { return "settled" }

  backlogs = header.backlogs.values()
  clearing = backlogs.sum(backlog => backlog.clearing)
  spreading = backlogs.sum(backlog => backlog.spreading)
  tiles = backlogs.size.with_noun("tile", "tiles")
  "unsettled: {clearing.with_commas()} clearing and {spreading.with_commas()} spreading, in {tiles}"
}

pub fn status(header: Header) -> Text {
  shoals = header.shoals.with_noun("shoal", "shoals")
  "{header.tiling.width} by {header.tiling.height}, {shoals}, {pending_work(header)}"
}

pub fn compacted(usage: Usage) -> Text {
  kibibytes = usage.bytes.ceil_div(1024)
  "compacted to {usage.pages.with_noun("tile", "tiles")}, {kibibytes.with_commas()} KiB"
}

expect compacted(Usage { pages: 4096, bytes: 128 << 20 }) == "compacted to 4,096 tiles, 131,072 KiB"

fn mark(is_settled: Bool) -> Str {
  if is_settled { "settled" } else { "unsettled" }
}

// Stands in for a distance. Until the waves have settled, there may be a shoal after all.
fn no_distance(is_settled: Bool) -> Str {
  if is_settled { "none" } else { "unknown" }
}

pub fn sounding(spot: Spot, found: Sounding) -> Text {
  claim result.ends_with(if found.is_settled { ", settled" } else { ", unsettled" })
  claim if found.nearest is some(nearest) {
    result.starts_with("{spot}: distance {nearest.distance}, shoal {nearest.shoal}, ")
  } else {
    result
      == "{spot}: distance {if found.is_settled { "none, settled" } else { "unknown, unsettled" }}"
  }

  answer = if found.nearest is some(nearest) {
    "{nearest.distance}, shoal {nearest.shoal}"
  } else {
    copy no_distance(found.is_settled)
  }

  "{spot}: distance {answer}, {mark(found.is_settled)}"
}

pub fn clearance(found: Clearance) -> Text {
  claim result.ends_with(if found.is_settled { ", settled" } else { ", unsettled" })
  claim if found.tightest is some(tightest) {
    Nearest { distance, shoal } = tightest.nearest
    result.starts_with("clearance {distance} at {tightest.spot}, shoal {shoal}, ")
  } else {
    result
      == if found.is_settled { "clearance none, settled" } else { "clearance unknown, unsettled" }
  }

  answer = if found.tightest is some(tightest) {
    "{tightest.nearest.distance} at {tightest.spot}, shoal {tightest.nearest.shoal}"
  } else {
    copy no_distance(found.is_settled)
  }

  "clearance {answer}, {mark(found.is_settled)}"
}

pub fn plan(from: Spot, to: Spot, found: Plan) -> Text {
  claim result.ends_with(if found.is_settled() { ", settled" } else { ", unsettled" })

  match found {
    :route(waypoints, tightest) => {
      listed = waypoints.map(spot => "{spot}").join(" ")
      "{listed}: length {routes.length(waypoints)}, {clearance(tightest)}"
    }
    :too_tight(widest) => "{from} to {to}: no route, widest has {clearance(widest)}"
    :no_way(is_settled) => "{from} to {to}: no route, {mark(is_settled)}"
  }
}

// A shoal is #, and a cell with no distance is a dot. A ? follows each one that's unsettled.
pub fn map_row(header: Header, row: [Sounding]) -> Text {
  column_width = "{header.tiling.width + header.tiling.height - 2}".size
  var line = ""
  for found in row {
    label = match found.nearest?.distance {
      none => "."
      some(0) => "#"
      some(distance) => "{distance}"
    }

    line.add(label.pad_start(column_width))
    line.add(if found.is_settled { " " } else { "?" })
  }

  copy line.trim_end()
}
