// One end's copy of the records. Ends that have applied the same changes have equal copies,
// whatever order the changes came in.
import ./change { Change, ChangeId, Kind, Side }

// A change that is part of a record, because nothing has replaced it.
pub data Part { id: ChangeId, kind: Kind, revision: Size, body: List<u8> }

// The numbers of one author's changes to one record. 0 stands for no change.
data Marks { latest: Size = 0, hidden_up_to: Size = 0 }

data Record { parts: List<Part> = [], marks: [Marks; 2] = [Marks {}, Marks {}] }

fn hides(marks: [Marks; 2], id: ChangeId) -> Bool {
  id.number <= marks[Int(id.author)].hidden_up_to
}

pub type Records { by_name: Map<Text, Record> = Map() }
  // No record shows a change that a `set` has hidden.
  claim every _, record in @by_name {
    every part in record.parts { not hides(record.marks, part.id) }
  }

pub fn Records.new() -> Records { Records {} }

pub fn Records.names(self) -> List<Text> { @by_name.keys().sorted() }

pub fn Records.parts(self, name: Str) -> [Part] {
  if @by_name.get(name) is some(record) { record.parts } else { [] }
}

// Whether both ends set the record, each without having seen the other's change.
pub fn Records.has_conflict(self, name: Str) -> Bool {
  @parts(name).count(part => part.kind is :set) > 1
}

fn Records.marks(self, name: Str, author: Side) -> Marks {
  if @by_name.get(name) is some(record) { record.marks[Int(author)] } else { Marks {} }
}

// Returns the number of the author's latest change to the record, or 0 if there's none.
pub fn Records.latest(self, name: Str, author: Side) -> Size { @marks(name, author).latest }

// Whether this change, or a `set` of its author's that replaced it, has been applied here. An `add`
// follows its author's previous change to the record, and a `set` replaces it, so nothing is
// missing before the latest one.
pub fn Records.has_seen(self, name: Str, id: ChangeId) -> Bool {
  id.number <= @latest(name, id.author)
}

// Returns the change that the author makes by editing this copy.
pub fn Records.compose(self, author: Side, name: Str, kind: Kind, take body: List<u8>) -> Change {
  claim result.record == name and result.kind == kind and result.body == old body
  claim result.seen == @latest(name, author.other())

  revision = (@parts(name).last()?.revision else 0) + 1
  Change { record: name, kind, revision, seen: @latest(name, author.other()), body }
}

// The author's changes to the record up to this number are hidden, since a `set` replaced them.
spec fn Records.hidden_up_to(self, name: Str, author: Side) -> Int {
  @marks(name, author).hidden_up_to
}

spec fn Records.is_hidden(self, name: Str, id: ChangeId) -> Bool {
  id.number <= @hidden_up_to(name, id.author)
}

spec fn part_of(id: ChangeId, change: Change) -> Part {
  Part { id, kind: change.kind, revision: change.revision, body: change.body }
}

// Whether the change's record shows it with these very bytes, or a `set` has replaced it there.
pub spec fn Records.has_taken_effect(self, id: ChangeId, change: Change) -> Bool {
  @parts(change.record).has(part_of(id, change)) or @is_hidden(change.record, id)
}

// Each change has to be applied only once.
pub fn Records.apply(edit self, id: ChangeId, take change: Change) {
  require id.number > 0

  // It takes effect, and so does all that had before.
  claim @has_taken_effect(id, old change)
  claim every earlier_id: ChangeId, earlier: Change {
    if (old self).has_taken_effect(earlier_id, earlier) { @has_taken_effect(earlier_id, earlier) }
  }

  // Nothing else appears in any record, and nothing that's hidden is left in this one.
  claim every name: Text {
    every part in @parts(name) {
      (old self).parts(name).has(part)
        or (name == (old change).record and part == part_of(id, old change))
    }
  }

  claim every part in @parts((old change).record) { not @is_hidden((old change).record, part.id) }

  // Only a `set` hides anything, and just what its author had written or seen of that record.
  claim every name: Text, author: Side {
    had_seen = if author == id.author { id.number - 1 } else { (old change).seen }
    hidden = if name == (old change).record and (old change).kind == :set { had_seen } else { 0 }
    @hidden_up_to(name, author) == max((old self).hidden_up_to(name, author), hidden)
  }

  // It becomes its author's latest change to its record, unless a later one got here first.
  claim every name: Text, author: Side {
    number = if name == (old change).record and author == id.author { id.number } else { 0 }
    @latest(name, author) == max((old self).latest(name, author), number)
  }

  Change { record: name, kind, revision, seen, body } = take change
  edit record = @by_name.get_or_insert(name, Record {})
  edit own = record.marks[Int(id.author)]
  own.latest = max(own.latest, id.number)
  if kind is :set {
    own.hidden_up_to = max(own.hidden_up_to, id.number - 1)
    edit other = record.marks[Int(id.author.other())]
    other.hidden_up_to = max(other.hidden_up_to, seen)

    // An `add` hides nothing, so it mustn't pay for a pass over what may be a long log.
    record.parts.retain(part => not hides(record.marks, part.id))
  }

  if hides(record.marks, id) { return }  // It arrived after the change that replaced it.
  place = (revision, Int(id.author))
  at = record.parts.partition_point(part => (part.revision, Int(part.id.author)) < place)
  record.parts.insert(at, Part { id, kind, revision, body })
}
