// These tests call the module itself, on a fake disk. The whole program's saving is tested in
// reopening.tests, folder_changes.tests and file_changes.tests.
import system { FakeDisk }
import ./folder_lock { LockedFolder }
import ./grid
import ./ground
import ./helpers/mountain_14 { after_shopping, dig, go_in }
import ./helpers/screen { type_keys }
import ./own_bytes { KnownBytes }

with Fs, Disk, FileInfo, FileControl = FakeDisk.new(),
  FolderLock = LockedFolder.new(),
  OwnBytes = KnownBytes.new()

// The built program saved this on mountain 1, part way through a second trip.
const sample_without_checksum: [u8] = embed "samples/no_checksum.save"

// Reads a save folder whose file holds these bytes.
fn read_from(contents: [u8]) -> Game? {
  Fs.files["saves/mountain.save"] = copy contents
  read("saves")
}

test "a game that an earlier build saved is read as it was left" {
  found = read_from(sample_without_checksum) else panic("the file is there")
  expect found.seed == 1 and found.trips_begun == 2
  expect found.trip
    == game.Trip { at: grid.spot_at(15, 7), swings: 14, props: 2, clamps: 1, sack: 1 }
  expect grid.spots_where(spot => found.terrain[spot] is :scar)
    == [3, 4, 5].map(row => grid.spot_at(14, row))
  expect found.veins.clamp_at(grid.spot_at(15, 7)) == :plain
}

test "a clamp that an earlier build saved slips when its trip ends" {
  var found = read_from(sample_without_checksum) else panic("the file is there")
  expect found.veins.segments.count(segment => segment.clamp is not none) == 1
  _ = found.act(:give_up)
  expect found.veins == Game.new(1).veins
}

test "a saved game with the miner inside solid ground is refused" {
  var current = Game.new(1)
  _ = current.act(:enter(ground.ways_in(current.terrain)[0]))
  var contents = bytes.encode(current)
  expect bytes.try_decode<Game>(contents) == current

  // Whichever byte is damaged, what's read keeps the rules.
  for at in 0..contents.size {
    contents[at] ^= 1
    if bytes.try_decode<Game>(contents) is some(damaged) and damaged.trip is some(trip) {
      expect damaged.terrain.size == grid.spot_count and damaged.terrain[trip.at] is :open(_)
    }

    contents[at] ^= 1
  }
}

// Returns the bytes that are on the disk once this game has been saved.
fn file_for(current: Game) -> List<u8> {
  lock("saves")
  io.remove("saves/mountain.save")  // An earlier build's file for this game would be left as it is.
  write("saves", current)
  Fs.files["saves/mountain.save"]
}

// The built program saved this after the same keys as in the test below.
const sample_with_iron_clamp: [u8] = embed "samples/iron_clamp_set.save"

// The bytes depend on the names of the saved fields and cases, so a rename can change them.
test "a game is saved as the very bytes that an earlier build saved" {
  var state = after_shopping()
  _ = type_keys(edit state, go_in + dig + "i")
  expect file_for(state.game) == sample_with_iron_clamp
}

test "one wrong bit in a save doesn't put amber in the camp" {
  var contents = file_for(Game.new(1))
  for at in 0..contents.size {
    contents[at] ^= 16
    found = read_from(contents) catch Unreadable(_) { none }
    expect (found?.haul else 0) == 0
    contents[at] ^= 16
  }
}

fn check_damage(damaged: [u8], saved: Game) {
  found = read_from(damaged) catch Unreadable(_) { return }
  expect found == saved
}

fn sample_game() -> Game {
  read_from(sample_without_checksum) else panic("the file is there")
}

test "a save with any bit wrong, or cut short anywhere, never reads as another game" {
  saved = sample_game()
  var contents = file_for(saved)
  expect read_from(contents) == saved

  bit = u8(1) << each(0..8)
  for at in 0..contents.size {
    contents[at] ^= bit
    check_damage(contents, saved)
    contents[at] ^= bit
    if bit == 1 { check_damage(contents[..at], saved) }
  }
}

test "a save with any bytes overwritten never reads as another game" (changes: List<(u16, u8)>) {
  saved = sample_game()
  var contents = file_for(saved)
  for (place, byte) in changes { contents[Int(place) % contents.size] = byte }
  check_damage(contents, saved)
}

test "a save that's a link to another file in the folder stays a link" {
  lock("saves")
  Fs.files["saves/first.save"] = copy sample_without_checksum
  file_details.make_symlink("first.save", "saves/mountain.save")
  expect read("saves")?.seed == 1

  write("saves", Game.new(2))
  expect decode(io.read("saves/first.save")) == Game.new(2) and read("saves") == Game.new(2)
}

test "a damaged save in a folder that has replaced the game's own is left alone" {
  lock("saves")
  io.remove_tree("saves")
  io.make_folders("saves")
  io.save("saves/mountain.save", "not a mountain")
  expect write("saves", Game.new(1)) fails Taken {}
  expect io.read_text("saves/mountain.save") == "not a mountain"
}

test "a save in a folder that has just been made outlasts a power cut" {
  lock("saves")
  io.remove_tree("saves")
  io.make_folders("saves", durable: false)
  write("saves", Game.new(1))
  Disk.restart(each(0..10))
  expect read("saves") == Game.new(1)
}

test "a save that failed after replacing the file is this window's own, and is finished later" {
  lock("saves")
  write("saves", Game.new(1))
  Fs.syncs_before_failure = 1  // The file's sync works, and the folder's doesn't.
  expect write("saves", Game.new(2)) fails io.Error { .. }
  expect decode(io.read("saves/mountain.save")) == Game.new(2)

  Fs.syncs_before_failure = none
  latest = Game.new(each(2, 3))
  write("saves", latest)
  Disk.restart(each(0..10))
  expect read("saves") == latest
}

test "what one failed save left in the file is still this window's own after a second has failed" {
  lock("saves")
  write("saves", Game.new(1))
  Fs.syncs_before_failure = 1
  expect write("saves", Game.new(2)) fails io.Error { .. }
  Fs.syncs_before_failure = 0  // This one fails before it has replaced the file.
  expect write("saves", Game.new(3)) fails io.Error { .. }
  expect decode(io.read("saves/mountain.save")) == Game.new(2)

  Fs.syncs_before_failure = none
  write("saves", Game.new(3))
  expect decode(io.read("saves/mountain.save")) == Game.new(3)
}

test "a file that has grown, or a folder in its place, has changed too" {
  lock("saves")
  write("saves", Game.new(1))
  if each(true, false) {
    Fs.files["saves/mountain.save"].push(0)
  } else {
    io.remove("saves/mountain.save")
    io.make_folders("saves/mountain.save")
  }

  expect write("saves", Game.new(each(1, 2))) fails Changed {}
}
