// The file that holds a pupil's record, which only one sitting may use at a time.
//
// A save puts a whole new file in the old one's place, so a crash can't leave part of a record. The
// lock is on the file itself, so it holds by any name. It has to pass to the new file with no gap,
// which takes two bytes: a sitting locks the first for as long as it has the file, and a save locks
// the second until then. To take a file over, a sitting needs both.
import bytes
import crc
import file_changes { SaveOptions }
import file_details
import io
import system
import ./record { Record }

const sitting_byte = 0
const handover_byte = 1

// A record with every skill takes about 2 KB, so there's no need to read a larger file.
const max_bytes = 1 << 20

pub type NotARecord {}

pub type RecordFile {
  path: Path,
  // This is none for as long as the file can't be created or written.
  locked: io.File?,
  // What the file held when this sitting last read or wrote it.
  contents: List<u8>,
}

// Fails with :busy if another sitting has the file. A missing one is created, so as to lock it.
pub fn open(path: Path) -> (RecordFile, Record) {
  locked: io.File? = take_over(path) catch e {
    if e.reason is not :missing | :denied | :read_only | :full { fail e }
    none
  }

  contents = if locked is some(file) { read(file) } else { read_unwritable(path) }
  record = if contents.is_empty() { Record.new() } else { decode(contents) else fail NotARecord {} }
  (RecordFile { path, locked, contents }, record)
}

// Fails with :changed if other contents have been put in the file.
pub fn RecordFile.save(edit self, record: Record) {
  if @locked is some(file) and is_at(@path, file) {
    @refuse_other_contents(file)  // The lock keeps out other sittings, but not other programs.
  } else {
    found = take_over(@path)
    @refuse_other_contents(found)
    @locked = found
  }

  (target, contents) = (file_details.resolve_link(@path), encode(record))
  file_details.with_parent(target, (folder, name) => {
    file_changes.with_uncommitted_file_in(folder, name, SaveOptions {}, draft => {
      lock(target, draft.file, handover_byte)
      if Disk.write_at(draft.file, 0, contents) is :failed(reason) { fail io.error(target, reason) }
      if Disk.sync(draft.file, whole: true) is :failed(reason) { fail io.error(target, reason) }
      draft.commit_unsynced()
      @contents = contents
      saved = io.open_to_write(target, create: false)
      lock(target, saved.handle, sitting_byte)
      @locked = saved
    })
  })

  // This comes last, so that the sitting has the new file even if it fails.
  io.sync_parent(target)
}

fn RecordFile.refuse_other_contents(self, file: io.File) {
  found = read(file) catch NotARecord(_) { fail file.error(:changed) }
  if not found.is_empty() and found != @contents { fail file.error(:changed) }
}

fn take_over(path: Path) -> io.File {
  if io.stat(path) is some(found) and found.kind is not :file {
    fail io.error(path, if found.kind is :folder { :is_folder } else { :not_file })
  }

  file = io.open_to_write(path, durable: false)
  lock(path, file.handle, handover_byte)
  lock(path, file.handle, sitting_byte)

  // Another sitting may have just replaced the file that was opened, and so let go of it.
  if not is_at(path, file) { fail io.error(path, :busy) }
  file
}

fn lock(path: Path, file: system.OpenFile, byte: Int, mode: system.Lock = :exclusive) {
  if Disk.lock(file, byte, 1, mode) is :failed(reason) { fail io.error(path, reason) }
}

fn is_at(path: Path, file: io.File) -> Bool {
  io.stat(path) is some(found) and found.is_same_file(file.stat())
}

fn read(file: io.File) -> List<u8> {
  file.read_all(max_bytes) catch io.Error { reason: :too_large, .. } { fail NotARecord {} }
}

// Such a file can't be taken over, but a shared lock shows whether another sitting has it.
fn read_unwritable(path: Path) -> List<u8> {
  file = io.open(path) catch io.Error { reason: :missing, .. } { return [] }
  for byte in [handover_byte, sitting_byte] { lock(path, file.handle, byte, :shared) }
  read(file)
}

fn encode(record: Record) -> List<u8> {
  body = bytes.encode(record)
  concat([crc.crc32(0, body).be_bytes(), body])
}

fn decode(contents: [u8]) -> Record? {
  checksum = try contents.be32(0)
  if checksum != crc.crc32(0, contents[4..]) { return none }
  bytes.try_decode<Record>(contents[4..])
}
