// One player's ramp while it's being built, and the moves that build it.
import json { Json }

pub const section_count = 8
pub const max_discards = 2

// What a die shows. In a section, it's the drop in meters.
pub type Face = Int where 1 <= it <= 6
pub type Section = Int where 0 <= it < section_count
pub type Move = place(Section) | discard
pub Move is Json

// A move is written as its section's number, or as D.
pub fn Move.symbol(self) -> u8 {
  if self is :place(section) { '1' + u8(section) } else { 'D' }
}

pub fn Move.from_symbol(symbol: u8) -> Move? {
  if symbol == 'D' { :discard } else { :place(try Section.of(Int(symbol) - '1')) }
}

// The roll that fills a ramp, counted from 1.
pub type FillingRoll = Int where section_count <= it <= section_count + max_discards

// For moves that fill a ramp, the roll that placed the last number. Later discards don't matter.
pub fn filling_roll(moves: [Move]) -> FillingRoll {
  require moves.size <= section_count + max_discards
  require moves.count(move => move != :discard) == section_count
  claim never panics
  claim is_filled_on(moves, result)

  last = moves.find_last_where(move => move != :discard) else panic("a full ramp has numbers")
  last + 1
}

// Whether these moves place their eighth number on this roll, and none after it.
pub spec fn is_filled_on(moves: [Move], roll: Int) -> Bool {
  1 <= roll <= moves.size
    and moves[roll - 1] is :place(_)
    and moves[..roll].count(move => move != :discard) == 8
    and every later in roll..moves.size { moves[later] == :discard }
}

// The drops of a finished ramp, from the start to the finish.
pub type Drops = List<Face> where it.size == section_count

// Other files can only change a ramp through `play`.
pub type Ramp { pub readonly sections: List<Face?>, pub readonly discards: List<Face> }
  claim @sections.size == section_count
  claim @discards.size <= 2

pub fn Ramp.new() -> Ramp {
  claim result.rolls_taken() == 0
  claim every face: Face { result.count_of(face) == 0 }

  Ramp { sections: List.filled(section_count, none), discards: [] }
}

pub fn Ramp.placed_count(self) -> Int { @sections.count(drop => drop is not none) }

pub fn Ramp.is_full(self) -> Bool {
  claim result == (every drop in @sections { drop is not none })

  @placed_count() == section_count
}

pub fn Ramp.discards_left(self) -> Int { max_discards - @discards.size }

pub fn Ramp.rolls_taken(self) -> Int { @placed_count() + @discards.size }

pub fn Ramp.rolls_left(self) -> Int { section_count + max_discards - @rolls_taken() }

// How many rolls of this face the player has taken, whether placed or discarded.
pub spec fn Ramp.count_of(self, face: Face) -> Int {
  @sections.count(drop => drop == some(face)) + @discards.count(roll => roll == face)
}

pub fn Ramp.allows(self, move: Move) -> Bool {
  // Any empty section may be chosen, and both discards may be spent.
  claim if move is :place(section) { result == (@sections[section] is none) }
  claim if move is :discard { result == (@discards.size < 2) }

  match move {
    :place(section) => @sections[section] is none
    :discard => @discards.size < max_discards
  }
}

pub fn Ramp.legal_moves(self) -> List<Move> {
  claim every move: Move { result.has(move) == @allows(move) }
  claim if @rolls_left() > 0 { not result.is_empty() }

  var moves = List<Move>()
  for section in 0..section_count {
    if @sections[section] is none { moves.push(:place(section)) }
  }

  if @discards_left() > 0 { moves.push(:discard) }
  moves
}

pub fn Ramp.play(edit self, roll: Face, move: Move) {
  require @allows(move)
  claim @keeps(old self)
  claim match move {
    :place(section) => @sections[section] == some(roll) and @discards == old @discards
    :discard => @sections == old @sections and @discards == old @discards + [roll]
  }

  // The ramp gains this roll and nothing else.
  claim @rolls_taken() == old @rolls_taken() + 1
  claim every face: Face {
    @count_of(face) == (old self).count_of(face) + (if face == roll { 1 } else { 0 })
  }

  match move {
    :place(section) => @sections[section] = roll
    :discard => @discards.push(roll)
  }
}

pub fn Ramp.after(self, roll: Face, move: Move) -> Ramp {
  var next = self
  next.play(roll, move)
  next
}

// Whether every number that was placed in `earlier` is still in the same section.
pub spec fn Ramp.keeps(self, earlier: Ramp) -> Bool {
  every i in 0..section_count {
    earlier.sections[i] is none or @sections[i] == earlier.sections[i]
  }
}

// Whether this is just what these moves make of these rolls.
pub spec fn Ramp.is_built_by(self, moves: [Move], rolls: [Face]) -> Bool {
  moves.count(move => move == :discard) == @discards.size
    and (every section: Section {
      moves.count(move => move == :place(section)) == Int(@sections[section] is not none)
    })
    and every i in 0..moves.size {
      if moves[i] is :place(section) { @sections[section] == rolls.get(i) }
    }
}

// The drops that this ramp would have if `filler` went into each of its empty sections.
pub fn Ramp.filled_with(self, filler: Face) -> Drops { @sections.map(drop => drop else filler) }

pub fn Ramp.finished(self) -> Drops? {
  claim (result is not none) == @is_full()
  claim if result is some(drops) {
    every i in 0..section_count { @sections[i] == some(drops[i]) }
  }

  if not @is_full() { return none }
  @filled_with(1)
}
