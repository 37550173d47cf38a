// Just enough of PNG to carry the strip inside an SVG file.
import crc
import cursor/low_bits

const bytes_per_pixel = 3

// Deflate's fixed Huffman codes are written highest bit first, unlike everything else in it.
fn put_code(edit bits: low_bits.Writer, code: Int, size: Int) {
  var reversed = 0
  for bit in 0..size { reversed = (reversed << 1) | ((code >> bit) & 1) }
  bits.put(reversed, size)
}

// RFC 1951, section 3.2.6.
fn put_symbol(edit bits: low_bits.Writer, symbol: Int) {
  match symbol {
    0..=143 => put_code(edit bits, 0x30 + symbol, 8)
    144..=255 => put_code(edit bits, 0x190 + symbol - 144, 9)
    256..=279 => put_code(edit bits, symbol - 256, 7)
    else => put_code(edit bits, 0xc0 + symbol - 280, 8)
  }
}

const end_of_block = 256
const min_run = 3
const max_run = 257  // Deflate allows one more, but that length has a code of its own.

// Writes a run that repeats the pixel before it (RFC 1951, section 3.2.5).
fn put_run(edit bits: low_bits.Writer, length: Int) {
  excess = length - min_run
  var extra_bits = 0
  while (excess >> extra_bits) >= 8 { extra_bits += 1 }
  put_symbol(edit bits, 257 + 4 * extra_bits + (excess >> extra_bits))
  bits.put(excess, extra_bits)
  put_code(edit bits, bytes_per_pixel - 1, 5)
}

fn adler32(data: [u8]) -> u32 {
  var low: u32 = 1, high: u32 = 0
  for byte in data {
    low = (low + byte) % 65_521
    high = (high + low) % 65_521
  }

  (high << 16) | low
}

// A slit camera's picture is mostly level streaks, so repeats of the last pixel are all that it
// looks for.
fn zlib(data: [u8]) -> List<u8> {
  var bits = low_bits.Writer.append_to([0x78, 0x01]), at = 0
  bits.put(0b011, 3)  // the last block, with fixed codes
  while at < data.size {
    longest = if at < bytes_per_pixel { 0 } else { min(max_run, data.size - at) }
    var run = 0
    while run < longest and data[at + run] == data[at + run - bytes_per_pixel] { run += 1 }
    if run >= min_run {
      put_run(edit bits, run)
      at += run
    } else {
      put_symbol(edit bits, data[at])
      at += 1
    }
  }

  put_symbol(edit bits, end_of_block)
  var stream = bits.finish()
  stream.put_be32(adler32(data))
  stream
}

fn add_chunk(edit file: List<u8>, kind: Str, data: [u8]) {
  file.put_be32(u32(data.size))
  file.extend(kind)
  file.extend(data)
  file.put_be32(crc.crc32(crc.crc32(0, kind), data))
}

// `pixel` takes an x and a y, and returns a color with red in its low byte.
pub fn encode(width: Int, height: Int, pixel: fn(Int, Int) -> u32) -> List<u8> {
  var header = List<u8>(), lines = List<u8>()
  header.put_be32(u32(width))
  header.put_be32(u32(height))
  header.extend([8, 2, 0, 0, 0])  // 8-bit RGB, not interlaced
  for y in 0..height {
    lines.push(0)  // no filter
    for x in 0..width { lines.extend(pixel(x, y).le_bytes()[..bytes_per_pixel]) }
  }

  var file: List<u8> = [0x89, 'P', 'N', 'G', '\r', '\n', 0x1a, '\n']
  add_chunk(edit file, "IHDR", header)
  add_chunk(edit file, "IDAT", zlib(lines))
  add_chunk(edit file, "IEND", [])
  file
}
