// Saves a large file whole or not at all, by the same steps as `io.save_with`. It's quicker, since
// it asks for the disk's space ahead, and writes aligned blocks from where the bytes already are.
import file_details
import io
import system { Disk, FsError, OpenFile }
import tasks
import unix { FileInfo }
import ./stopping { Stopped }

const block_size = 128 << 10
const reserve_size = 64 << 20

// A hidden file that takes the real one's place once it's whole.
type Draft {
  folder: OpenFile,
  file: OpenFile,
  size: Int,  // What it will have in the end.
  written: Int = 0,
  partial: List<u8> = [],  // The start of the next block.
}
  // However large the file, at most a block of it is held.
  claim @partial.size <= block_size

// `fill` has to add exactly `size` bytes. A signal at any time before the swap fails the save.
pub fn save(path: Path, size: Int, fill: fn(fn([u8]) fails io.Error) fails io.Error | Stopped)
    fails io.Error | Stopped {
  // The library knows what to do about a device, and what to say of a bad path.
  var draft = Draft.start(path, size) else return io.save_with(path, fill)
  draft.complete(path, fill) catch e {
    // The program can't end while a sync is under way, and this leaves that nothing to write.
    if Disk.unlink(draft.file) is :done { _ = Disk.resize(draft.file, 0) }
    fail e
  }

  match Disk.sync(draft.folder, true) {
    :done | :failed(:invalid | :unsupported) => {}  // Some folders can't be synced.
    :failed(reason) => fail io.error(path, reason)
  }
}

// This is none unless the path leads to an ordinary file or a free name, and that can be replaced.
fn Draft.start(given: Path, size: Int) -> Draft? {
  path = file_details.resolve_link(given) catch _ { return none }
  old_file = io.stat_no_follow(path) catch _ { return none }
  if old_file is some(stat) and stat.kind is not :file { return none }
  name = try path.name()
  spelled = path.display()
  is_device = spelled.starts_with("/dev/") and not spelled.starts_with("/dev/shm/")
  if is_device or spelled.ends_with("/") or spelled.ends_with("/.") { return none }
  :ok(folder) = Disk.open_to_change(:path(path)) else return none
  :ok(file) = Disk.draft(folder, name.bytes, :writable, none) else return none
  remove_abandoned_drafts(folder, name.bytes, file)
  Draft { folder, file, size }
}

// A new draft takes the lowest number that no running save has, and the library removes any killed
// save's draft that had it. So holding spare drafts, up to the last number that's taken, removes
// them all, and leaves it to the library's locks to tell which those are.
fn remove_abandoned_drafts(folder: OpenFile, name: [u8], own: OpenFile) {
  first = name_of(own) else return
  last = last_number(folder, first)
  var spares = List<OpenFile>(), reached = first.number
  while reached < last and tasks.yield_now() {
    :ok(spare) = Disk.draft(folder, name, :writable, none) else break
    reached = name_of(spare)?.number else last
    spares.push(spare)
  }

  for spare in spares { _ = Disk.unlink(spare) }
}

// A name's first draft is .NAME.HASH.saving~, its second is .NAME.HASH-2.saving~, and so on.
data DraftName { stem: Text, number: Int }

const draft_ending = ".saving~"

fn name_of(draft: OpenFile) -> DraftName? {
  :ok(path) = FileInfo.real_path_of(draft) else return none
  (_, some(name)) = (try path.strip_suffix(draft_ending)).cut_last('/') else return none
  (start, some(tag)) = name.cut_last('.') else return none
  (hash, digits) = tag.cut('-')
  DraftName { stem: "{start}.{hash}", number: try (digits else "1").to_int() }
}

// Saves that have ended leave unused numbers, but only this many if as many ran at once.
const longest_gap = 100

// The program's limits don't let it list the folder, so it tries the numbers in turn.
fn last_number(folder: OpenFile, first: DraftName) -> Int {
  var last = first.number, number = first.number
  while number < last + longest_gap {
    number += 1
    name = system.raw_name_bytes("{first.stem}-{number}{draft_ending}")
    if FileInfo.stat(folder.entry(name), false) is :ok(_) { last = number }
  }

  last
}

fn Draft.complete(edit self, path: Path, fill: fn(fn([u8]) fails io.Error) fails io.Error | Stopped)
    fails io.Error | Stopped {
  // A power cut can't leave a picture that's only partly on the disk.
  claim before Disk.publish(draft, _, _) { Disk.sync_yielding(draft, _) returned :done }

  // The old file is only replaced if no signal had come by the end of the sync.
  claim before Disk.publish(_, _, _) { stopping.watch<()> returned (_, none) }
  claim before Disk.sync_yielding(_, _) { stopping.watch never returned _ }

  // A signal takes a moment to cancel the work, but one that has been sent is always returned.
  (_, received) = stopping.watch(() => {
    fill(bytes => @add(bytes) catch reason { fail io.error(path, reason) })
    @finish() catch reason { fail io.error(path, reason) }
  })

  if received is not none { fail Stopped {} }
  @publish() catch reason { fail io.error(path, reason) }
}

fn Draft.add(edit self, bytes: [u8]) fails FsError {
  var rest = bytes
  while @partial.size + rest.size >= block_size {
    taken = block_size - @partial.size
    if @partial.is_empty() {
      @write_block(rest[..taken])
    } else {
      @partial.extend(rest[..taken])
      @write_block(@partial)
      @partial.clear()
    }

    @written += block_size
    rest = rest[taken..]
  }

  @partial.extend(rest)
}

fn Draft.write_block(self, block: [u8]) fails FsError {
  // This only saves time. If the disk is really full, the write says so.
  if @written % reserve_size == 0 and block.size == block_size {
    _ = Disk.reserve(@file, @written, min(reserve_size, @size - @written))
  }

  @file.write_at(@written, block)
}

fn Draft.finish(self) fails FsError {
  // The sync comes after the last write, so a power cut can't leave a picture with its end missing.
  claim before OpenFile.write_at(_, _, _) { Disk.sync_yielding never called }

  if @written + @partial.size != @size { panic("the file isn't the size that was promised") }
  @write_block(@partial)
  match Disk.sync_yielding(@file, true) {
    :done => {}
    :failed(reason) => fail reason
    :canceled => fail :canceled
    else => fail :other
  }
}

fn Draft.publish(self) fails FsError {
  match Disk.publish(@file, false, false) {
    :done => {}
    :failed(reason) => fail reason
    :timed_out => fail :busy
    :canceled => fail :canceled
    else => fail :other
  }
}
