import sim
import system { FakeDisk, FakeLog }
import tasks
import ./glass { Glass }

const home: Path = "glassblower"

with Fs, Disk, FileInfo, FileControl = FakeDisk.new(), Log = FakeLog.new()

fn piece(id: Str) -> Piece {
  Piece { id, order: :vase, outline: Glass.gather().outline(), shape: 50, walls: 60, pay: 10 }
}

test "the shelf is empty at first, and then reads back as it was saved" {
  expect load(home).pieces.is_empty()
  _ = add(home, [piece("a"), piece("b")])
  expect load(home).pieces == [piece("a"), piece("b")] and load(home).purse() == 20
}

test "a shelf from when there were seven orders still opens, and can be added to" {
  names = ["flask", "float", "vase", "vial", "gourd", "decanter", "retort"]
  saved = names.map(name => {
    `{"id":"NAME","order":"NAME","outline":{"points":[{"x":0,"section":{"radius":8000,"drop":0}},`.replace(
      "NAME",
      name,
    ) + `{"x":57368,"section":{"radius":0,"drop":0}}]},"shape":90,"walls":80,"pay":18}`
  })

  io.make_folders(home)
  io.save(file_in(home), `{"pieces":[` + saved.join(",") + "]}")
  expect load(home).pieces.map(each => each.order.name).join(" ") == names.join(" ")
  expect add(home, [piece("new")]).purse() == 7 * 18 + 10
}

test "games that save at the same time keep each other's pieces" {
  simulate(only: [], () => {
    _ = tasks.map(["a", "b", "c"], id => add(home, [piece(id)]).has(id))
  })

  expect load(home).pieces.map(each => each.id).sorted() == ["a", "b", "c"]
}

test "through crashes and disk faults, no piece is lost or paid for twice" {
  _ = add(home, [piece("old")])
  simulate(() => sim.with_crashes(() => {
    _ = add(home, [piece("new")]) catch _ { return }
    Log.line("saved")
  }))

  Disk.restart(Sim.below(9))
  expect load(home).has("old")
  if Log.lines.has("saved") { expect load(home).has("new") }

  // The game tries again whenever it isn't sure.
  expect add(home, [piece("new")]).pieces == [piece("old"), piece("new")]
}
