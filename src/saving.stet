// Saves a large file whole or not at all, by writing a hidden draft and then swapping it in.
// `io.save_with` takes the same steps, but the program depends on three more things:
// - Stopping. The old file is kept if a signal comes at any time before the swap, even in the sync.
// - Cleanup. A save removes the drafts of all of its name's killed saves, and not just the first's.
// - Speed. It asks for the disk's space ahead, and writes aligned blocks from where the bytes are.
part abandoned_drafts

import file_details
import io
import system { Disk, FsError, OpenFile }
import tasks
import unix { FileInfo }
import ./stopping { Stopped }

const block_size = 128 << 10
const reserve_size = 64 << 20

// A hidden file that takes the real one's place once it's whole.
type Draft {
  folder: OpenFile,
  file: OpenFile,
  size: Int,  // What it will have in the end.
  written: Int = 0,
  partial: List<u8> = [],  // The start of the next block.
}
  // However large the file, at most a block of it is held.
  claim @partial.size <= block_size

// `fill` has to add exactly `size` bytes. A signal at any time before the swap fails the save.
pub fn save(path: Path, size: Int, fill: fn(fn([u8]) fails io.Error) fails io.Error | Stopped)
    fails io.Error | Stopped {
  // The library knows what to do about a device, and what to say of a bad path.
  var draft = Draft.start(path, size) else return io.save_with(path, fill)
  draft.fill_and_swap_in(path, fill) catch e {
    // The program can't end while a sync is under way, and this leaves that nothing to write.
    if Disk.unlink(draft.file) is :done { _ = Disk.resize(draft.file, 0) }
    fail e
  }

  match Disk.sync(draft.folder, true) {
    :done | :failed(:invalid | :unsupported) => {}  // Some folders can't be synced.
    :failed(reason) => fail io.error(path, reason)
  }
}

// This is none unless the path leads to an ordinary file or a free name, and that can be replaced.
fn Draft.start(given: Path, size: Int) -> Draft? {
  path = file_details.resolve_link(given) catch _ { return none }
  old_file = io.stat_no_follow(path) catch _ { return none }
  if old_file is some(stat) and stat.kind is not :file { return none }
  if is_among_devices(path) { return none }

  // "roll.pbm/" and "roll.pbm/." ask for a folder, so neither may replace the file roll.pbm.
  // `Path.name` gives none for the second, but would overlook the first's slash.
  if path.display().ends_with("/") { return none }
  name = try path.name()
  :ok(folder) = Disk.open_to_change(:path(path)) else return none
  :ok(file) = Disk.draft(folder, name.bytes, :writable, none) else return none
  remove_abandoned_drafts(folder, name.bytes, file)
  Draft { folder, file, size }
}

// No draft belongs in /dev, even for a free name. But /dev/shm is an ordinary folder, in memory.
// The library draws the same line.
fn is_among_devices(path: Path) -> Bool {
  spelled = path.display()
  spelled.starts_with("/dev/") and not spelled.starts_with("/dev/shm/")
}

fn Draft.fill_and_swap_in(
  edit self,
  path: Path,
  fill: fn(fn([u8]) fails io.Error) fails io.Error | Stopped,
) fails io.Error | Stopped {
  // A power cut can't leave a picture that's only partly on the disk.
  claim before Disk.publish(draft, _, _) { Disk.sync_yielding(draft, _) returned :done }

  // The old file is only replaced if no signal had come by the end of the sync.
  claim before Disk.publish(_, _, _) { stopping.watch<()> returned (_, none) }
  claim before Disk.sync_yielding(_, _) { stopping.watch never returned _ }

  // The watch in ./main isn't enough, since a signal takes a moment to cancel the work, and the
  // swap could come first. But when a watch ends, it returns any signal that has been sent.
  (_, received) = stopping.watch(() => {
    fill(bytes => @add(bytes) catch reason { fail io.error(path, reason) })
    @flush_and_sync() catch reason { fail io.error(path, reason) }
  })

  if received is not none { fail Stopped {} }
  @swap_in() catch reason { fail io.error(path, reason) }
}

fn Draft.add(edit self, bytes: [u8]) fails FsError {
  var rest = bytes
  while @partial.size + rest.size >= block_size {
    taken = block_size - @partial.size
    if @partial.is_empty() {
      @write_block(rest[..taken])
    } else {
      @partial.extend(rest[..taken])
      @write_block(@partial)
      @partial.clear()
    }

    @written += block_size
    rest = rest[taken..]
  }

  @partial.extend(rest)
}

fn Draft.write_block(self, block: [u8]) fails FsError {
  // This only saves time. If the disk is really full, the write says so.
  if @written % reserve_size == 0 and block.size == block_size {
    _ = Disk.reserve(@file, @written, min(reserve_size, @size - @written))
  }

  @file.write_at(@written, block)
}

fn Draft.flush_and_sync(self) fails FsError {
  // The sync comes after the last write, so a power cut can't leave a picture with its end missing.
  claim before OpenFile.write_at(_, _, _) { Disk.sync_yielding never called }

  if @written + @partial.size != @size { panic("the file isn't the size that was promised") }
  @write_block(@partial)
  match Disk.sync_yielding(@file, true) {
    :done => {}
    :failed(reason) => fail reason
    :canceled => fail :canceled
    else => fail :other
  }
}

fn Draft.swap_in(self) fails FsError {
  match Disk.publish(@file, false, false) {
    :done => {}
    :failed(reason) => fail reason
    :timed_out => fail :busy
    :canceled => fail :canceled
    else => fail :other
  }
}
