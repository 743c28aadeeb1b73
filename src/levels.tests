import ./model { steps_between }

type Near = Spot where it.x < 12 and it.y < 9
type Sources = List<(Near, u8)> where it.size <= 6

test "once spread, a spot has the least level of any source, inside the area or out" (
  a: Near,
  b: Near,
  sources: Sources,
) {
  var levels = Levels.new(Area.between(a, b))
  for (source, level) in sources { levels.note(source, level % 8) }
  levels.spread()
  for spot in levels.area.spots() {
    least = sources.map(((source, level)) => level % 8 + steps_between(source, spot)).min()
    expect levels.at(spot) == (least else calm)
  }
}
