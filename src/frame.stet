// What the nodes send each other. A frame is a tag byte, two varints at most, and then any data.
import cursor
import leb128

pub type Frame =
  | piece(Piece)
  | probe(Probe)
  | progress(number: Size, count: Size)  // "I have this many bytes of your change."
  | applied(number: Size)                // "Your change has taken effect here."

// Part of an encoded change.
pub data Piece { number: Size, offset: Size, is_last: Bool, is_urgent: Bool, data: List<u8> }

// Whether it carries the bytes that `whole` has at its offset, and says truly whether they end it.
pub spec fn Piece.is_cut_from(self, whole: [u8]) -> Bool {
  end = @offset + @data.size
  end <= whole.size and @data == whole[@offset..end] and @is_last == (end == whole.size)
}

// Asks how much of a change has arrived. The sender has finished with every change below `floor`.
pub data Probe { number: Size, floor: Size, is_urgent: Bool }

const urgent_bit: u8 = 1
const last_bit: u8 = 2
const probe_tag: u8 = 4
const progress_tag: u8 = 6
const applied_tag: u8 = 7

fn bit_if(is_set: Bool, bit: u8) -> u8 {
  if is_set { bit } else { 0 }
}

fn header(tag: u8, numbers: [Size]) -> List<u8> {
  var bytes: List<u8> = [tag]
  for number in numbers { leb128.put(edit bytes, u64(number)) }
  bytes
}

pub fn Frame.encode(self) -> List<u8> {
  match self {
    :piece(piece) => {
      tag = bit_if(piece.is_urgent, urgent_bit) | bit_if(piece.is_last, last_bit)
      header(tag, [piece.number, piece.offset]) + piece.data
    }
    :probe(probe) => {
      header(probe_tag | bit_if(probe.is_urgent, urgent_bit), [probe.number, probe.floor])
    }
    :progress(number, count) => header(progress_tag, [number, count])
    :applied(number) => header(applied_tag, [number])
  }
}

// Returns how many bytes come before the data in this piece of a change.
pub fn piece_overhead(number: Size, offset: Size) -> Size { header(0, [number, offset]).size }

pub fn Frame.decode(bytes: [u8]) -> Frame? {
  var input = cursor.new(bytes)
  frame = try (read_frame(edit input) catch _ { none })
  if input.is_at_end() { frame } else { none }
}

fn read_frame(edit input: cursor.Cursor) -> Frame? {
  tag = input.u8()
  number = input.varint_size()
  is_urgent = (tag & urgent_bit) != 0
  if tag < probe_tag {
    offset = input.varint_size()
    data = input.bytes(input.remaining())
    return :piece(Piece { number, offset, is_last: (tag & last_bit) != 0, is_urgent, data })
  }

  if tag < progress_tag {
    return :probe(Probe { number, floor: input.varint_size(), is_urgent })
  }

  if tag == progress_tag { return :progress(number, input.varint_size()) }
  if tag == applied_tag { :applied(number) } else { none }
}

pub proof fn reads_back(frame: Frame) { claim Frame.decode(frame.encode()) == frame }

test "a frame reads back" (frame: Frame) { expect Frame.decode(frame.encode()) == frame }

test "any bytes are read or refused" (bytes: List<u8>) {
  if Frame.decode(bytes) is some(frame) { expect frame.encode().size <= bytes.size }
}

expect Frame.applied(5).encode() == [7, 5]
expect Frame.decode([7, 5, 0]) is none and Frame.decode([8, 5]) is none and Frame.decode([]) is none
expect piece_overhead(1, 0) == 3 and piece_overhead(200, 20_000) == 6
