import system { FakeDisk }
import ./helpers { skill_of }
import ./lesson { Lesson }
import ./record { Outcome }
import ./skill

with Fs, Disk, FileInfo, FileControl = FakeDisk.new()

fn after_misses(count: Int) -> Record {
  var record = Record.new()
  for digit in 1..=count { record.count(skill_of(5, digit), :miss) }
  record
}

// Saves the record in a sitting of its own.
fn leave(path: Path, record: Record) {
  var file = open(path).0
  file.save(record)
}

test "a missing or empty file starts a new record" {
  if each(false, true) { Fs.files["ann"] = [] }
  expect open("ann").1 == Record.new()
}

test "a record opens as it was saved" (
  passed: List<Lesson>,
  counts: List<(u8, Outcome)>,
  has_met_all: Bool,
) {
  run_as_written()
  var record = Record.new()
  if has_met_all {
    for known in skill.all { record.count(known, :miss) }
  }

  for lesson in passed { record.pass(lesson) }
  for (choice, outcome) in counts { record.count(skill.all[choice % 80], outcome) }
  leave("ann", record)
  expect open("ann").1 == record
}

test "a record that's cut short, added to or damaged is refused, and left alone" {
  whole = encode(after_misses(2))
  at = each(0..whole.size)
  var damaged = copy whole
  match each(0..3) {
    0 => damaged.truncate(max(at, 1))
    1 => damaged.insert(at + 1, 0)
    else => damaged[at] ^= 1
  }

  Fs.files["ann"] = damaged
  expect open("ann") fails NotARecord {}
  expect Fs.files["ann"] == damaged and Fs.files.size == 1
}

test "a file is in use by any name until its sitting ends, however often it's saved" {
  file_details.make_symlink("ann", "link")
  saves = each(0..3)
  var file = open(if each(false, true) { "ann" } else { "link" }).0
  for count in 1..=saves { file.save(after_misses(count)) }
  expect open("ann") fails io.Error { reason: :busy, .. }
  expect open("link") fails io.Error { reason: :busy, .. }

  _ = take file
  expect open("ann").1 == after_misses(saves)
}

test "a power cut during a save leaves the record from before it or after it" {
  saves = each(0..3)
  var file = open("ann").0
  for count in 1..=saves { file.save(after_misses(count)) }
  Disk.power_loss_after = each(0..12)
  var has_worked = true
  file.save(after_misses(saves + 1)) catch _ { has_worked = false }
  _ = take file
  Disk.restart(each(0..10))
  (_, found) = open("ann")
  expect found == after_misses(saves + 1) or (not has_worked and found == after_misses(saves))
}

test "wherever a save fails, the file stays in use and the next save works" {
  var file = open("ann").0
  file.save(after_misses(1))
  Fs.failing_changes = [each(0..12)]
  file.save(after_misses(2)) catch _ {}
  Fs.failing_changes = []
  expect open("ann") fails io.Error { reason: :busy, .. }

  file.save(after_misses(3))
  _ = take file
  Disk.restart(each(0..4))
  expect open("ann").1 == after_misses(3)
}

test "a file that's removed is saved again, unless another sitting has saved there" {
  var file = open("ann").0
  file.save(after_misses(1))
  io.remove("ann")
  file.save(after_misses(2))
  expect decode(io.read("ann")) == after_misses(2)

  io.remove("ann")
  leave("ann", after_misses(9))
  expect file.save(after_misses(3)) fails io.Error { reason: :changed, .. }
  expect open("ann").1 == after_misses(9)
}

test "a record that can't be written opens, and is saved once it can be" {
  leave("ann", after_misses(1))
  file_details.chmod("ann", 0o444)
  var (file, found) = open("ann")
  expect found == after_misses(1)
  expect file.save(after_misses(2)) fails io.Error { reason: :denied, .. }

  file_details.chmod("ann", 0o644)
  file.save(after_misses(2))
  expect decode(io.read("ann")) == after_misses(2)
  file_details.chmod("ann", 0o444)
  expect open("ann") fails io.Error { reason: :busy, .. }
}

test "a record in a missing folder is new, and is saved once the folder is there" {
  var file = open("class/ann").0
  expect file.save(after_misses(1)) fails io.Error { reason: :missing, .. }
  io.make_folders("class")
  file.save(after_misses(1))
  expect decode(io.read("class/ann")) == after_misses(1)
}

// What another program may put in the file.
type Contents = nothing | ours | cut_short | added_to | one_bit_off | a_record(u8) | text | huge

fn Contents.bytes(self, ours: [u8]) -> List<u8> {
  match self {
    :nothing => []
    :ours => copy ours
    :cut_short => copy ours[..ours.size / 2]
    :added_to => concat([ours, "\n"])
    :one_bit_off => List.filled_by(ours.size, at => if at == 0 { ours[at] ^ 1 } else { ours[at] })
    :a_record(misses) => encode(after_misses(misses % 10))
    :text => copy "my notes".bytes
    :huge => List.filled(max_bytes + 1, u8('x'))
  }
}

type Meddling = copy_over(Contents) | move_over(Contents) | remove

fn Meddling.make(self, ours: [u8]) {
  match self {
    :copy_over(contents) => {
      file = io.open_to_write("ann")
      file.resize(0)
      file.write_at(0, contents.bytes(ours))
    }
    :move_over(contents) => io.save("ann", contents.bytes(ours))
    :remove => io.remove("ann")
  }
}

test "a save works exactly if the file is missing, empty or as this sitting left it" (
  has_record: Bool,
  before_each_save: List<List<Meddling>>,
) {
  run_as_written()
  if has_record { leave("ann", after_misses(1)) }
  var (file, record) = open("ann")
  var ours = io.read("ann")
  for meddlings in before_each_save {
    for meddling in meddlings { meddling.make(ours) }
    found = io.read("ann") catch io.Error { reason: :missing, .. } { [] }
    record.count(skill_of(3, 4), :miss)
    if found.is_empty() or found == ours {
      file.save(record)
      ours = io.read("ann")
      expect decode(ours) == record
    } else {
      expect file.save(record) fails io.Error { reason: :changed, .. }
      expect io.read("ann") == found
    }
  }
}
