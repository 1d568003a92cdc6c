// Whether some copy can be set from the type that's free, and where it first runs short.
//
// Here the copy is a list of groups. A group is a letter, or letters that could be joined, and is
// written as the piece that would set it whole.
import ./joins { Counts, Family }
import ./pieces { Face, Piece, Tally, ff, ffi, ffl, fi, fl }

// Whether pieces of this sort can stand in for others, or have others stand in for them.
pub fn is_in_family(sort: Char) -> Bool {
  sort is 'f' | 'i' | 'l' or sort == ff or sort == fi or sort == fl or sort == ffi or sort == ffl
}

pub spec fn family_in(groups: [Piece], face: Face) -> Counts {
  Counts {
    f: groups.count_of(Piece { face, sort: 'f' }),
    i: groups.count_of(Piece { face, sort: 'i' }),
    l: groups.count_of(Piece { face, sort: 'l' }),
    ff: groups.count_of(Piece { face, sort: ff }),
    fi: groups.count_of(Piece { face, sort: fi }),
    fl: groups.count_of(Piece { face, sort: fl }),
    ffi: groups.count_of(Piece { face, sort: ffi }),
    ffl: groups.count_of(Piece { face, sort: ffl }),
  }
}

pub fn family(tally: Tally, face: Face) -> Family {
  Family {
    f: tally.get(Piece { face, sort: 'f' }),
    i: tally.get(Piece { face, sort: 'i' }),
    l: tally.get(Piece { face, sort: 'l' }),
    ff: tally.get(Piece { face, sort: ff }),
    fi: tally.get(Piece { face, sort: fi }),
    fl: tally.get(Piece { face, sort: fl }),
    ffi: tally.get(Piece { face, sort: ffi }),
    ffl: tally.get(Piece { face, sort: ffl }),
  }
}

pub spec fn has_enough(groups: [Piece], free: Tally, piece: Piece) -> Bool {
  if is_in_family(piece.sort) {
    joins.has_a_way(family_in(groups, piece.face), family(free, piece.face).counts())
  } else {
    groups.count_of(piece) <= free.get(piece)
  }
}

// All of these groups can stand in type at once, in some way of joining their letters.
pub spec fn can_set(groups: [Piece], free: Tally) -> Bool {
  every piece: Piece { has_enough(groups, free, piece) }
}

// What can be set together can be set apart.
pub proof fn parts_can_be_set(front: [Piece], back: [Piece], free: Tally) {
  require can_set(front + back, free)

  claim can_set(front, free) and can_set(back, free)

  prove every piece: Piece {
    has_enough(front, free, piece) and has_enough(back, free, piece)
  } by {
    prove has_enough(front + back, free, piece)
    if is_in_family(piece.sort) {
      (whole, stock) = (family_in(front + back, piece.face), family(free, piece.face).counts())
      joins.less_has_a_way(family_in(front, piece.face), whole, stock)
      joins.less_has_a_way(family_in(back, piece.face), whole, stock)
    }
  }
}

pub proof fn nothing_can_be_set(free: Tally) {
  claim can_set([], free)

  prove every face: Face {
    joins.works(joins.Way {}, family_in([], face), family(free, face).counts())
  }
}

// Copy that is to stand in type at one time.
pub type Forme { wanted: Tally, pub readonly groups: ProofOnly<List<Piece>> }
  claim every piece: Piece { @wanted.get(piece) == @groups.count_of(piece) }

pub fn Forme.new() -> Forme {
  claim result.groups == []

  Forme { wanted: Tally.new(), groups: proof_only([]) }
}

pub fn Forme.add(edit self, group: Piece) {
  claim @groups == old @groups + [group]

  @wanted.set(group, @wanted.get(group) + 1)
  @groups = proof_only(@groups + [group])
}

fn Forme.has_enough_of(self, free: Tally, piece: Piece) -> Bool {
  claim result == has_enough(@groups, free, piece)

  if not is_in_family(piece.sort) { return @wanted.get(piece) <= free.get(piece) }
  joins.is_enough(family(@wanted, piece.face), family(free, piece.face))
}

// Adds the groups in order, and stops after the first one for which the type runs out. Returns its
// position, or none if they all fit.
pub fn Forme.add_until_short(edit self, groups: [Piece], free: Tally) -> Size? {
  proved require can_set(@groups, free)

  claim (result is none) == can_set(old @groups + groups, free)
  claim if result is none { @groups == old @groups + groups }
  claim if result is some(at) {
    at < groups.size
      and can_set(old @groups + groups[..at], free)
      and not can_set(old @groups + groups[..at + 1], free)
  }

  for at, group in groups {
    invariant @groups == old @groups + groups[..at] and can_set(@groups, free)

    spec before = @groups
    @add(group)
    if not @has_enough_of(free, group) {
      prove old @groups + groups == @groups + groups[at + 1..]
      prove if can_set(@groups + groups[at + 1..], free) { can_set(@groups, free) } by {
        parts_can_be_set(@groups, groups[at + 1..], free)
      }

      return at
    }

    prove every piece: Piece { has_enough(@groups, free, piece) } by {
      prove has_enough(before, free, piece)
    }
  }

  none
}

// Returns the position of the first group that can't be set along with all those before it.
pub fn first_shortage(groups: [Piece], free: Tally) -> Size? {
  claim (result is none) == can_set(groups, free)
  claim if result is some(at) {
    at < groups.size and can_set(groups[..at], free) and not can_set(groups[..at + 1], free)
  }

  proof nothing_can_be_set(free)
  var forme = Forme.new()
  forme.add_until_short(groups, free)
}
