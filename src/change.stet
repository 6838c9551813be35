// A change to one record, and the bytes that stand for it on the link.
import cursor
import leb128

pub type Side = remote | hq

pub fn Side.other(self) -> Side {
  match self {
    :remote => :hq
    :hq => :remote
  }
}

// Each end numbers its own changes from 1, in the order that it makes them.
pub data ChangeId { author: Side, number: Size }

pub type Kind =
  | set  // replaces all that its author had seen of the record
  | add  // adds to the record

pub data Change {
  record: Text,
  kind: Kind,

  // One more than the highest revision of the record that the author had seen.
  revision: Size,

  // The number of the other end's latest change to the record that the author had seen, or 0.
  seen: Size,
  body: List<u8>,
}

pub fn Change.encode(self) -> List<u8> {
  var bytes: List<u8> = [if @kind is :set { 0 } else { 1 }]
  leb128.put(edit bytes, u64(@revision))
  leb128.put(edit bytes, u64(@seen))
  cursor.put_length_prefixed(edit bytes, @record)
  bytes.extend(@body)
  bytes
}

pub fn Change.decode(bytes: [u8]) -> Change? {
  var input = cursor.new(bytes)
  {
    kind = try Kind.all.get(input.u8())
    revision = input.varint_size()
    seen = input.varint_size()
    record = try input.length_prefixed().utf8()
    Change { record, kind, revision, seen, body: input.rest }
  } catch _ {
    none
  }
}

pub proof fn reads_back(change: Change) { claim Change.decode(change.encode()) == change }

test "a change reads back" (change: Change) { expect Change.decode(change.encode()) == change }

expect Change.decode([0, 1, 0, 9, 'a']) is none
expect Change.decode([2, 1, 0, 1, 'a']) is none
