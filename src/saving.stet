// Saves a large file whole or not at all, by the same steps as `io.save_with`. It's quicker, since
// it asks for the disk's space ahead, and writes aligned blocks from where the bytes already are.
import io
import system { Disk, FsError, OpenFile }

const block_size = 128 << 10
const reserve_size = 64 << 20

// A hidden file that takes the real one's place once it's whole.
type Draft {
  folder: OpenFile,
  file: OpenFile,
  size: Int,  // What it will have in the end.
  written: Int = 0,
  partial: List<u8> = [],  // The start of the next block.
}
  // However large the file, at most a block of it is held.
  claim @partial.size <= block_size

// `fill` has to add exactly `size` bytes.
pub fn save(path: Path, size: Int, fill: fn(fn([u8]) fails io.Error) fails io.Error)
    fails io.Error {
  // The library knows what to do about a link or a device, and what to say of a bad path.
  var draft = Draft.start(path, size) else return io.save_with(path, fill)
  {
    fill(bytes => draft.add(bytes) catch reason { fail io.error(path, reason) })
    draft.publish() catch reason { fail io.error(path, reason) }
  } catch e {
    _ = Disk.unlink(draft.file)
    fail e
  }

  match Disk.sync(draft.folder, true) {
    :done | :failed(:invalid | :unsupported) => {}  // Some folders can't be synced.
    :failed(reason) => fail io.error(path, reason)
  }
}

// This is none unless the path is an ordinary file's or a free name, and can be replaced.
fn Draft.start(path: Path, size: Int) -> Draft? {
  old_file = io.stat_no_follow(path) catch _ { return none }
  if old_file is some(stat) and stat.kind is not :file { return none }
  name = try path.name()
  spelled = path.display()
  if spelled.starts_with("/dev/") or not spelled.bytes.ends_with(name.bytes) { return none }
  :ok(folder) = Disk.open_to_change(:path(path)) else return none
  :ok(file) = Disk.draft(folder, name.bytes, :writable, none) else return none
  Draft { folder, file, size }
}

fn Draft.add(edit self, bytes: [u8]) fails FsError {
  var rest = bytes
  while @partial.size + rest.size >= block_size {
    taken = block_size - @partial.size
    if @partial.is_empty() {
      @write_block(rest[..taken])
    } else {
      @partial.extend(rest[..taken])
      @write_block(@partial)
      @partial.clear()
    }

    @written += block_size
    rest = rest[taken..]
  }

  @partial.extend(rest)
}

fn Draft.write_block(self, block: [u8]) fails FsError {
  // This only saves time. If the disk is really full, the write says so.
  if @written % reserve_size == 0 and block.size == block_size {
    _ = Disk.reserve(@file, @written, min(reserve_size, @size - @written))
  }

  @file.write_at(@written, block)
}

fn Draft.publish(self) fails FsError {
  // The sync comes after the last write, so a power cut can't leave a picture with its end missing.
  claim before Disk.publish(draft, _, _) { Disk.sync(draft, _) returned :done }
  claim before OpenFile.write_at(_, _, _) { Disk.sync never called }

  if @written + @partial.size != @size { panic("the file isn't the size that was promised") }
  @write_block(@partial)
  if Disk.sync(@file, true) is :failed(reason) { fail reason }
  match Disk.publish(@file, false, false) {
    :done => {}
    :failed(reason) => fail reason
    :timed_out => fail :busy
    :canceled => fail :canceled
    else => fail :other
  }
}
