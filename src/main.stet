// The command line: shoal CHART COMMAND ...
import cli
import file_details
import io
import ./chart { Chart, OffChart }
import ./edits { Change }
import ./geometry { Area, Spot }
import ./pager { Pager }
import ./pager/caches { CachePages }
import ./pager/chart_files { Damaged, NoChart, SharedTiles }
import ./plans { LeastClearance }
import ./reports
import ./routes
import ./soundings { Sounder }
import ./tiling { Side, Tiling }
import ./waters { Waters }

// Keeps each cell's distance to the nearest shoal, in the folder CHART.
data Options {
  chart: cli.File,
  cache: CachePages = 4096,  // how many 32 KiB tiles to keep in memory
  command: Command,
}

Options is cli.Cli {
  chart as "CHART", cache as "--cache TILES", command as "COMMAND"
}

type Command =
  | create(width: Side, height: Side)  // make a chart of open water
  // make each X,Y or X,Y:X,Y shallow, and settle
  | add(areas: List<Area>, EditOptions, WorkOptions)
  // make each X,Y or X,Y:X,Y deep, and settle
  | dredge(areas: List<Area>, EditOptions, WorkOptions)
  | settle(WorkOptions)  // finish the waves that are under way
  | compact  // give back the space that the chart doesn't use
  | status  // print the chart's size, and any work that's pending
  | at(spots: Spots)  // print the distance and the nearest shoal of each X,Y
  | route(waypoints: Spots)  // print the tightest clearance on straight legs through each X,Y
  | plan(stops: Stops, PlanOptions)  // find the widest route from each X,Y to the next
  | show(area: Area?)  // print the distances of X,Y:X,Y, or of the whole chart

type Spots = List<Spot> where it.size > 0
type Stops = List<Spot> where it.size >= 2
type SaveInterval = Int where it >= 1

// A kill loses less than a second of work.
const usual_save_interval = 4_000_000

data WorkOptions {
  steps: Size?,                                    // stop after this many steps of the waves
  save_every: SaveInterval = usual_save_interval,  // save after this many steps
}

data EditOptions {
  from: List<cli.FileOrDash>,  // a file of more areas, one on each line
}

data PlanOptions {
  clearance: LeastClearance?,  // find the shortest route that keeps this clearance instead
  avoid: List<Area>,           // touch no cell of this X,Y or X,Y:X,Y
}

PlanOptions is cli.Cli { clearance as "--clearance N", avoid as "--avoid AREA" }

// Where a command's chart is, and how much of it to keep in memory.
data ChartSource { folder: Path, cache: CachePages }

fn ChartSource.open_to_read(self) -> Chart { Chart.of(Pager.open_to_read(@folder, @cache)) }
fn ChartSource.open_to_write(self) -> Chart { Chart.of(Pager.open_to_write(@folder, @cache)) }

// Some stage has no route, as its own line has already said.
data NoRoute {}

data BadLine { file: Text, number: Int }

BadLine is Shown {
  fn text(self) -> LogLine {
    "line {@number} of {@file} must be X,Y or X,Y:X,Y, each from 0 to 65535"
  }
}

fn read_areas(file: cli.FileOrDash) -> List<Area> {
  name = if file.file() is none { "standard input" } else { file.text() }
  var areas = List<Area>(), number = 0
  io.reader_or_stdin(file.path()).each_line(line => {
    number += 1
    text = line.trim().utf8() else fail BadLine { file: name, number }
    if not text.is_empty() {
      areas.push(Area.read(text) else fail BadLine { file: name, number })
    }
  })

  areas
}

// Written at once, since the waves may run for a long time after it.
fn say(line: Str) { io.write_stdout("{line}\n") }

fn run_waves(edit sea: Chart, max_steps: Size?, save_every: SaveInterval) {
  // A kill loses at most `save_every` steps.
  claim before Chart.advance(_, steps) {
    steps <= save_every and after Chart.advance returned _ { Chart.save returned _ }
  }

  // The chart is only reported as settled once that has been saved.
  claim before say(_) {
    after Chart.advance returned _ { Chart.save returned _ }
  }

  var taken = 0
  while not sea.is_settled() and taken != max_steps {
    taken += sea.advance(
      if max_steps is some(limit) { min(save_every, limit - taken) } else { save_every }
    )
    sea.save()
  }

  say("took {taken.with_noun("step", "steps")}, {reports.pending_work(sea.header)}")
}

fn edit_chart(
  source: ChartSource,
  change: Change,
  named: [Area],
  options: EditOptions,
  work: WorkOptions,
) {
  // A change is never reported until it has been saved.
  claim before say(_) {
    Chart.apply returned _ and after Chart.apply returned _ { Chart.save returned _ }
  }

  listed = options.from.flat_map(read_areas)
  var sea = source.open_to_write()
  changed = sea.apply(change, named + listed)
  sea.save()
  say("{if change is :add { "added" } else { "dredged" }} {changed.with_noun("shoal", "shoals")}")
  run_waves(edit sea, work.steps, work.save_every)
}

fn settle(source: ChartSource, work: WorkOptions) {
  var sea = source.open_to_write()
  run_waves(edit sea, work.steps, work.save_every)
}

fn compact(source: ChartSource) { say(reports.compacted(chart.compact(source.folder))) }

fn print_status(source: ChartSource) { say(reports.status(source.open_to_read().header)) }

fn sound_spots(source: ChartSource, spots: Spots) {
  var sea = source.open_to_read()
  for spot in spots { sea.check_has(spot) }

  // One at a time, since spots that are far apart would share a search of all that's between.
  for spot in spots {
    say(reports.sounding(spot, soundings.sound(edit sea, [spot])[0]))
  }
}

fn check_route(source: ChartSource, waypoints: Spots) {
  var sea = source.open_to_read()
  say(reports.clearance(routes.clearance(edit sea, waypoints)))
}

fn show(source: ChartSource, named: Area?) {
  sea = source.open_to_read()
  area = named else sea.header.tiling.bounds()
  var sounder = Sounder.of(sea, area)
  for y in area.top..=area.bottom {
    row = sounder.row(y)
    say(reports.map_row(sounder.sea.header, row))
  }
}

fn plan_trip(source: ChartSource, stops: Stops, options: PlanOptions) {
  sea = source.open_to_read()
  for stop in stops { sea.check_has(stop) }

  var waters = Waters.of(sea, options.avoid), has_every_route = true
  for stage in 1..stops.size {
    (from, to) = (stops[stage - 1], stops[stage])
    found = plans.plan(edit waters, from, to, options.clearance)
    say(reports.plan(from, to, found))
    if found is not :route(_, _) { has_every_route = false }
  }

  if not has_every_route { fail NoRoute {} }
}

fn run(source: ChartSource, command: Command) {
  // The folder's name may come to mean another chart, so a command opens it just once, and
  // reaches the chart's files only through the folder that it opened.
  claim io.Folder.open_to_read.calls.size + io.Folder.open_to_edit.calls.size <= 1
  claim never uses files except [
    read_areas,
    io.make_folders,
    io.Folder.open_to_read,
    io.Folder.open_to_edit,
    io.Folder.lock,
    io.Folder.exists,
    io.Folder.stat,
    io.Folder.read,
    io.Folder.save,
    io.Folder.save_new,
    io.Folder.sync,
    io.Folder.open,
    io.Folder.open_to_write,
    io.File.lock,
    io.File.unlock,
    io.File.size,
    io.File.stat,
    io.File.read_exact,
    io.File.write_at,
    io.File.resize,
    io.File.sync,
    file_details.metadata_of,
  ]

  // No file is made, replaced or opened for writing until the command has had to wait its turn.
  claim before io.Folder.open_to_write(_, _, _, _, _) { io.Folder.lock returned _ }
  claim before io.Folder.save_new(_, _, _, _, _) { io.Folder.lock returned _ }
  claim before io.Folder.save(_, _, _, _, _) { io.Folder.lock returned _ }

  // A query never changes the chart.
  claim if command is :status | :at(_) | :route(_) | :plan(_, _) | :show(_) {
    Pager.edit_page never called and Pager.commit never called and io.Folder.save never called
  }

  // Compacting changes no cell, and doesn't move the waves on.
  claim if command is :compact { Pager.edit_page never called and Chart.advance never called }

  match command {
    :create(width, height) => chart.create(source.folder, Tiling { width, height })
    :add(areas, options, work) => edit_chart(source, :add, areas, options, work)
    :dredge(areas, options, work) => edit_chart(source, :dredge, areas, options, work)
    :settle(work) => settle(source, work)
    :compact => compact(source)
    :status => print_status(source)
    :at(spots) => sound_spots(source, spots)
    :route(waypoints) => check_route(source, waypoints)
    :plan(stops, options) => plan_trip(source, stops, options)
    :show(area) => show(source, area)
  }
}

fn main() -> u8 {
  options = cli.read<Options>("shoal") catch e { return cli.report(e) }
  if options.command is :add([], edits, _) | :dredge([], edits, _) and edits.from.is_empty() {
    return cli.report(cli.invalid("shoal", "name an area, or a file of them with --from"))
  }

  source = ChartSource { folder: options.chart.path(), cache: options.cache }
  run(source, options.command) catch failure {
    return match failure {
      io.Error(e) => io.report(1, "shoal: {e}")
      NoChart(e) => io.report(1, "shoal: {e}")
      SharedTiles(e) => io.report(1, "shoal: {e}")
      OffChart(e) => io.report(2, "shoal: {e}")
      BadLine(e) => io.report(2, "shoal: {e}")
      Damaged(e) => io.report(3, "shoal: {e}")
      NoRoute(_) => 4
    }
  }

  0
}
