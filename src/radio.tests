import bytes
import sim
import system { FakeDisk, FakeLog }
import tasks
import ./fixtures { plain_with_pit, with_ice, with_rock }
import ./movement { Action }
import ./terrain { Heading }
import ./world

with Fs, Disk, FileInfo, FileControl = FakeDisk.new(), Log = FakeLog.new()

const never_saved = SaveMemory.blank()

test "a transmission saves the whole game" {
  var trek = with_ice()
  expect load("save") is none
  expect transmit(edit trek, "save", never_saved) == 1
  expect load("save") == trek and trek.samples == [:banked, :in_ground]
  expect transmit(edit trek, "save", never_saved) == 0 and load("save") == trek
}

test "nothing is saved without Earth in view" {
  var trek = Expedition.new(plain_with_pit())
  _ = trek.act(:walk(:east))
  expect transmit(edit trek, "save", never_saved) fails expedition.Refusal.no_contact
  expect load("save") is none
}

test "if the disk is full, the samples stay logged, and can be sent later" {
  var trek = with_ice()
  Fs.free_bytes = 0
  expect transmit(edit trek, "save", never_saved) fails io.Error { reason: :full, .. }
  expect trek == with_ice()
  Fs.free_bytes = 1_000_000
  expect transmit(edit trek, "save", never_saved) == 1
}

test "a save never replaces banked samples, another expedition or some other file" {
  var first = with_ice(), second = with_rock(), third = Expedition.new(world.generate(1))
  _ = transmit(edit first, "save", never_saved)
  expect transmit(edit second, "save", never_saved) fails SaveProblem.more_banked
  expect transmit(edit third, "save", never_saved) fails SaveProblem.other_world
  expect load("save") == first and second == with_rock()

  io.save("list", "milk")
  expect transmit(edit first, "list", never_saved) fails SaveProblem.unreadable
  expect io.read_text("list") == "milk"
}

test "a save that's cut short is refused" (position: u16) {
  whole = save_format.encode(with_ice())
  expect decode(whole[..Int(position) % whole.size]) fails :unreadable
}

test "a file that's far too large to be a save is refused without being read in" {
  var trek = with_ice()
  Fs.files["film"] = List.filled(2_000_000, u8(0))
  expect load("film") fails io.Error { reason: :too_large, .. }
  expect transmit(edit trek, "film", never_saved) fails io.Error { reason: :too_large, .. }
}

test "a game with all of its ground mapped is well within that limit" {
  var trek = fixtures.after([])
  for (heading, steps) in [
    (Heading.north, 10),
    (:west, 20),
    (:south, 20),
    (:east, 40),
    (:north, 20),
  ] {
    for _ in 0..steps { _ = trek.act(:walk(heading)) }
  }

  expect trek.chart.mapped_count() == 2400 and transmit(edit trek, "save", never_saved) == 0
  expect load("save") == trek and io.read("save").size < 13_000
}

test "a well-formed save is refused if its world fails inspection" {
  var place = plain_with_pit()
  place.sites[1].material = :ice
  save(Expedition.new(place), "save", never_saved)
  expect load("save") fails SaveProblem.unplayable
}

// Two games that are a rest apart differ only in the byte that holds the turn.
fn forged_at_turn(turn: Size) -> List<u8> {
  var trek = Expedition.new(world.generate(1))
  before = bytes.encode(trek)
  _ = trek.act(:rest)
  after = bytes.encode(trek)
  var at = 0
  while before[at] == after[at] { at += 1 }
  concat([before[..at], bytes.encode(turn), before[at + 1..]])
}

test "so is one whose clock is about to overflow" {
  io.save("save", forged_at_turn(1 << 55))
  expect load("save")?.turn == 1 << 55
  io.save("save", forged_at_turn(1 << 56))
  expect load("save") fails SaveProblem.unplayable
}

test "whatever the disk does, retrying banks the sample once, and it survives a power cut" {
  var trek = with_ice(), total = 0
  simulate(() => {
    for _ in 0..3 {
      total += (transmit(edit trek, "save", never_saved) catch _ { 0 })
    }
  })

  expect total == trek.count(:banked) and total + trek.count(:logged) == 1
  Disk.restart(Sim.below(9))
  if total == 1 { expect load("save") == trek }
}

test "a game that's stuck in the middle of a save doesn't freeze another" {
  var trek = with_ice()

  // A save locks two bytes far past the end of a hidden file. Cutting one short shows us its name.
  Disk.power_loss_after = 1
  expect transmit(edit trek, "save", never_saved) fails _
  hidden = Fs.files.keys()[0]
  Disk.restart(0)
  held = io.open_to_write("./{hidden}")
  expect Disk.lock(held.handle, 1 << 62, 2, :exclusive) == :done

  began = Clock.monotonic()
  tasks.limit_waits(1m, () => {
    expect transmit(edit trek, "save", never_saved) fails io.Error { reason: :busy, .. }
  })

  expect Clock.monotonic() - began < 5s

  _ = take held
  expect transmit(edit trek, "save", never_saved) == 1
}

test "if the disk fails after taking a save, the file is ahead until she sends that sample" {
  var trek = with_ice()
  Fs.syncs_before_failure = 1
  expect transmit(edit trek, "save", never_saved) fails io.Error { .. }
  Fs.syncs_before_failure = none
  expect trek == with_ice() and load("save")?.samples == [:banked, :in_ground]

  _ = trek.act(:walk(:east))
  while trek.act(:rest) == :done {}
  expect transmit(edit trek, "save", never_saved) fails SaveProblem.more_banked

  for action in [Action.walk(:east), :drill, :walk(:west)] { _ = trek.act(action) }

  // As far as her game knows it never saved that, so she has to be warned of it.
  var warned = SaveMemory.blank()
  warned.note_warning(load("save") else panic("there's no save"))
  expect transmit(edit trek, "save", never_saved) fails DifferentSave { .. }
  expect transmit(edit trek, "save", warned) == 1 and load("save") == trek
}
