// Works out the rounds of an update. They're only a proposal, until plan.approve has checked them.
import ./changes { Changes, Replacements, no_replacements }
import ./door { Flag, Record, Slots }
import ./rounds { Round, Write }

// The rounds so far, and the table as they leave it.
type Draft { slots: Slots, rounds: List<Round> = [] }

// A record that's to be written at `to`, and the slot of the copy that it replaces.
data Move { record: Record, to: Size, from: Size? }

fn Draft.add_round(edit self, take round: Round) {
  if round.is_empty() { return }
  rounds.apply(edit @slots, round)
  @rounds.push(round)
}

fn Draft.set_flags(edit self, positions: [Size], flag: Flag) {
  @add_round(Map.of(positions, at => (at, Write.flag(flag))))
}

// Each record is whole before it's active, and active before its old copy is removed.
fn Draft.make_moves(edit self, moves: [Move]) {
  @add_round(Map.of(moves, move => (move.to, Write.record(move.record))))
  @set_flags(moves.map(move => move.to), :active)
  @set_flags(moves.filter_map(move => move.from), :removed)
}

// The first slot of this kind that a search from `start` comes to, within `limit` slots, and that
// no other move in the round has taken.
fn Draft.first_free(self, start: Size, limit: Size, flag: Flag, taken: Set<Size>) -> Size? {
  var at = start
  for _ in 0..limit {
    if @slots[at].flag == flag and not taken.has(at) { return at }
    at = door.next(at, @slots.size)
  }

  none
}

// Moves into the removed slots that searches pass over. The longest searches choose first.
fn Draft.shortcuts(self) -> List<Move> {
  active = door.positions(@slots, :active)
  var moves = List<Move>(), taken = Set<Size>()
  for from in active.sorted_by(at => -door.slots_passed(@slots, at)) {
    record = @slots[from].record
    start = door.start(record.tag, @slots.size)
    to = @first_free(start, door.slots_passed(@slots, from), :removed, taken) else continue
    taken.add(to)
    moves.push(Move { record, to, from })
  }

  moves
}

// Moves tags toward their starting slots until no search for one passes over a removed slot. Only
// then can those slots be emptied. Every move shortens a search, so this ends.
fn Draft.shorten_scans(edit self) {
  loop {
    moves = @shortcuts()
    if moves.is_empty() { break }
    @make_moves(moves)
  }

  @set_flags(door.positions(@slots, :removed), :empty)
}

// Writes each record to the first empty slot of its search, and removes any record that it
// replaces, which is the lost tag's or its own.
fn Draft.place(edit self, records: [Record], replacements: Replacements) {
  var moves = List<Move>(), taken = Set<Size>()
  for record in records {
    start = door.start(record.tag, @slots.size)
    to = @first_free(start, @slots.size, :empty, taken) else panic("admit left room for it")
    taken.add(to)
    outgoing = replacements.lost_for(record.tag) else record.tag
    moves.push(Move { record, to, from: door.locate(@slots, outgoing) })
  }

  @make_moves(moves)
}

// A record has two slots while its hours or its tag change, so a crowded table takes several
// batches. Each uses only half of the empty slots, since scans get very long as the last ones fill.
fn Draft.rewrite(edit self, records: [Record], replacements: Replacements) {
  if records.is_empty() { return }
  for batch in records.chunks(door.positions(@slots, :empty).size / 2) {
    @place(batch, replacements)
    @shorten_scans()
  }
}

// The changes have to be ones that admission.admit accepted for this table.
pub fn propose(slots: Slots, changes: Changes, replacements: Replacements) -> List<Round> {
  // These tags are removed as their replacements are placed, and not before.
  handed_over = Set.of(replacements.lost_by_new.filter((new, _) => changes.has(new)).values())

  // A record that's rewritten takes the place of another: its own old one, or a lost tag's.
  var removed = List<Size>(), rewritten = List<Record>(), added = List<Record>()
  for tag, change in changes {
    match change {
      :remove if handed_over.has(tag) => {}
      :remove => removed.push(door.locate(slots, tag) else panic("admit passes over a missing tag"))
      :change(hours) => rewritten.push(Record { tag, hours })
      :add(hours) if replacements.has_new(tag) => rewritten.push(Record { tag, hours })
      :add(hours) => added.push(Record { tag, hours })
    }
  }

  // Hidden copies go first, in a round of their own, since any later write could uncover one.
  var draft = Draft { slots }
  draft.set_flags(door.hidden(slots), :removed)
  draft.set_flags(removed, :removed)
  draft.shorten_scans()
  draft.rewrite(rewritten, replacements)
  draft.place(added, no_replacements)
  draft.rounds
}
