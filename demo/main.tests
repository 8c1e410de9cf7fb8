import system { FakeLog, FakeStdout }

test "the demo draws each province twice" {
  var stdout = FakeStdout.new()
  code = with Console = edit stdout, Log = FakeLog.new() { main() }
  expect code == 0

  picture = stdout.out.utf8_lossy()
  expect picture.starts_with("<svg")
  for province in island() { expect picture.count(">{province.name}</text>") == 2 }
}

test "the demo's river and grid are straight on the ground, and bent on the cartogram" {
  var stdout = FakeStdout.new()
  _ = with Console = edit stdout, Log = FakeLog.new() { main() }
  picture = stdout.out.utf8_lossy()

  rivers = paths(picture, "#27b")
  expect rivers.size == 2 and rivers.all(it => it.count("M") == 1 and it.contains(" 500.0,"))
  expect rivers[0].words().count() == river().size and 20 < rivers[1].words().count() < 50

  grids = paths(picture, "#246")
  expect grids.size == 2 and grids.all(it => it.count("M") == grid().size)
  expect grids[0].count(",") == 2 * grid().size and grids[1].count(",") > 20 * grid().size
  expect grids[1].count(",") < 30 * grid().size
}

// Returns the data of each path that has some color.
fn paths(picture: Str, color: Str) -> List<Str> {
  picture.split('<')
    .filter(tag => tag.contains(color))
    .filter_map(tag => { (try tag.cut_text(" d='").1).cut('\'').0 })
}
