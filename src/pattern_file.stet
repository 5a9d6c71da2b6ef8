// Reads a pattern as one whole version of its file, which another program may be rewriting.
import crc
import io
import ./pattern { Pattern }
import ./pbm

// A file that's rewritten while it's being read is tried again, up to this many times in all.
const max_tries = 3

// Anything but an ordinary file is read just once, since a pipe's bytes don't come again.
pub fn load(path: Path) -> Pattern {
  input = io.open(path)
  if input.stat().kind is not :file {
    return decode(input, 0, _ => {})
  }

  for _ in 1..max_tries {
    return decode_unchanged(input) catch io.Error { reason: :changed | :busy, .. } { continue }
  }

  decode_unchanged(input)
}

// `see` is shown each piece of the file before it's decoded.
fn decode(input: io.File, size: Size, see: fn([u8])) -> Pattern {
  var decoder = pbm.Decoder(size)
  input.read_with(piece => {
    see(piece)
    decoder.add(piece)
  })

  decoder.finish()
}

// Tells two readings apart, without holding either.
data Digest { size: Size = 0, checksum: u64 = 0 }

fn Digest.add(edit self, piece: [u8]) {
  @size += piece.size
  @checksum = crc.crc64(@checksum, piece)
}

type Reading = picture(Pattern) | damaged(pbm.Damage)

// A file can be overwritten and keep its size and time, so it also has to read the same twice.
// A mix of two good files can look damaged, so damage only counts if the file hasn't changed.
fn decode_unchanged(input: io.File) -> Pattern {
  reading = input.fail_if_changed(() => {
    var first = Digest {}, second = Digest {}
    decoded = Reading.picture(
      decode(input, input.size(), piece => first.add(piece))
    ) catch pbm.Damage(damage) {
      :damaged(damage)
    }

    input.read_with(max_bytes: first.size, piece => second.add(piece))
    if second != first { fail input.error(:changed) }
    decoded
  })

  match take reading {
    :picture(pattern) => pattern
    :damaged(damage) => fail damage
  }
}
