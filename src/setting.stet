// Whether some copy can be set from the type that's free, where it first runs short, and which
// pieces set it.
//
// Here the copy is a list of groups. A group is a letter, or letters that could be joined, and is
// written as the piece that would set it whole.
import ./joins { Counts, Family }
import ./pieces { Face, Piece, Tally, ff, fffi, fffl, ffi, ffl, fi, fl }

// Whether pieces of this sort can stand in for others, or have others stand in for them.
pub fn is_in_family(sort: Char) -> Bool { sort is 'f' | 'i' | 'l' or pieces.can_join(sort) }

pub spec fn family_in(groups: [Piece], face: Face) -> Counts {
  Counts {
    f: groups.count_of(Piece { face, sort: 'f' }),
    i: groups.count_of(Piece { face, sort: 'i' }),
    l: groups.count_of(Piece { face, sort: 'l' }),
    ff: groups.count_of(Piece { face, sort: ff }),
    fi: groups.count_of(Piece { face, sort: fi }),
    fl: groups.count_of(Piece { face, sort: fl }),
    ffi: groups.count_of(Piece { face, sort: ffi }),
    ffl: groups.count_of(Piece { face, sort: ffl }),
    fffi: groups.count_of(Piece { face, sort: fffi }),
    fffl: groups.count_of(Piece { face, sort: fffl }),
  }
}

pub fn family(tally: Tally, face: Face) -> Family {
  Family {
    f: tally.get(Piece { face, sort: 'f' }),
    i: tally.get(Piece { face, sort: 'i' }),
    l: tally.get(Piece { face, sort: 'l' }),
    ff: tally.get(Piece { face, sort: ff }),
    fi: tally.get(Piece { face, sort: fi }),
    fl: tally.get(Piece { face, sort: fl }),
    ffi: tally.get(Piece { face, sort: ffi }),
    ffl: tally.get(Piece { face, sort: ffl }),
    fffi: tally.get(Piece { face, sort: fffi }),
    fffl: tally.get(Piece { face, sort: fffl }),
  }
}

pub spec fn has_enough(groups: [Piece], free: Tally, piece: Piece) -> Bool {
  if is_in_family(piece.sort) {
    joins.has_a_way(family_in(groups, piece.face), family(free, piece.face).counts())
  } else {
    groups.count_of(piece) <= free.get(piece)
  }
}

// All of these groups can stand in type at once, in some way of joining their letters.
pub spec fn can_set(groups: [Piece], free: Tally) -> Bool {
  every piece: Piece { has_enough(groups, free, piece) }
}

// What can be set together can be set apart.
pub proof fn parts_can_be_set(front: [Piece], back: [Piece], free: Tally) {
  require can_set(front + back, free)

  claim can_set(front, free) and can_set(back, free)

  prove every piece: Piece {
    has_enough(front, free, piece) and has_enough(back, free, piece)
  } by {
    if is_in_family(piece.sort) {
      (whole, stock) = (family_in(front + back, piece.face), family(free, piece.face).counts())
      joins.less_has_a_way(family_in(front, piece.face), whole, stock)
      joins.less_has_a_way(family_in(back, piece.face), whole, stock)
    }
  }
}

pub proof fn nothing_can_be_set(free: Tally) {
  claim can_set([], free)

  prove every face: Face {
    joins.works(joins.Way {}, family_in([], face), family(free, face).counts())
  }
}

// Copy that is to stand in type at one time.
pub type Forme { wanted: Tally, pub readonly groups: ProofOnly<List<Piece>> }
  claim every piece: Piece { @wanted.get(piece) == @groups.count_of(piece) }

pub fn Forme.new() -> Forme {
  claim result.groups == []

  Forme { wanted: Tally.new(), groups: proof_only([]) }
}

pub fn Forme.add(edit self, group: Piece) {
  claim @groups == old @groups + [group]

  @wanted.add_one(group)
  @groups = proof_only(@groups + [group])
}

pub fn Forme.of(groups: [Piece]) -> Forme {
  claim result.groups == groups

  var forme = Forme.new()
  for group in groups { forme.add(group) }

  forme
}

pub fn Forme.count_of(self, group: Piece) -> Size { @wanted.get(group) }

pub fn Forme.family(self, face: Face) -> Family { family(@wanted, face) }

fn Forme.has_enough_of(self, free: Tally, piece: Piece) -> Bool {
  claim result == has_enough(@groups, free, piece)

  if not is_in_family(piece.sort) { return @wanted.get(piece) <= free.get(piece) }
  joins.is_enough(family(@wanted, piece.face), family(free, piece.face))
}

// Adds the groups in order, and stops after the first one for which the type runs out. Returns its
// index, or none if they all fit.
pub fn Forme.add_until_short(edit self, groups: [Piece], free: Tally) -> Size? {
  proved require can_set(@groups, free)

  claim (result is none) == can_set(old @groups + groups, free)
  claim if result is none { @groups == old @groups + groups }
  claim if result is some(at) {
    at < groups.size
      and can_set(old @groups + groups[..at], free)
      and not can_set(old @groups + groups[..at + 1], free)
  }

  for at, group in groups {
    invariant @groups == old @groups + groups[..at] and can_set(@groups, free)

    spec before = @groups
    @add(group)
    if not @has_enough_of(free, group) {
      prove old @groups + groups == @groups + groups[at + 1..]
      prove if can_set(@groups + groups[at + 1..], free) { can_set(@groups, free) } by {
        parts_can_be_set(@groups, groups[at + 1..], free)
      }

      return at
    }

    prove every piece: Piece { has_enough(@groups, free, piece) } by {
      prove has_enough(before, free, piece)
    }
  }

  none
}

// Returns the index of the first group that can't be set along with all those before it.
pub fn first_short_group(groups: [Piece], free: Tally) -> Size? {
  claim (result is none) == can_set(groups, free)
  claim if result is some(at) {
    at < groups.size and can_set(groups[..at], free) and not can_set(groups[..at + 1], free)
  }

  proof nothing_can_be_set(free)
  var forme = Forme.new()
  forme.add_until_short(groups, free)
}

// `picked` has just the pieces that set these groups, and joins letters while the pieces last.
pub spec fn is_picked_for(picked: Tally, groups: [Piece], free: Tally) -> Bool {
  (every piece: Piece {
    is_in_family(piece.sort) or picked.get(piece) == groups.count_of(piece)
  })
    and every face: Face {
      joins.sets(
        family(picked, face).counts(),
        family_in(groups, face),
        family(free, face).counts(),
      )
    }
}

// How this typeface's joined letters are to be set.
pub fn Forme.way(self, free: Tally, face: Face) -> joins.Way {
  joins.choose(family(@wanted, face), family(free, face))
}

// Returns the pieces to take from the cases. If the copy can't be set, some of them aren't there.
pub fn Forme.pick(self, free: Tally) -> Tally {
  claim is_picked_for(result, @groups, free)
  claim every face: Face {
    family(result, face).counts() == joins.used(@way(free, face), @family(face).counts())
  }

  claim if can_set(@groups, free) {
    every piece: Piece { result.get(piece) <= free.get(piece) }
  }

  var picked = copy @wanted
  faces = @faces()
  for at, face in faces {
    invariant every piece: Piece {
      (is_in_family(piece.sort) and faces[..at].has(piece.face))
        or picked.get(piece) == @wanted.get(piece)
    }

    invariant every done in faces[..at] {
      is_well_picked(family(picked, done), @groups, free, done)
        and family(picked, done).counts() == joins.used(@way(free, done), @family(done).counts())
    }

    chosen = joins.pick(family(@wanted, face), family(free, face))
    prove family(@wanted, face).counts() == family_in(@groups, face)
    set_family(edit picked, face, chosen)
  }

  prove every face: Face { is_well_picked(family(picked, face), @groups, free, face) } by {
    if not faces.has(face) {
      prove family(@wanted, face) == Family {}
      prove family(picked, face) == Family {}
      prove family_in(@groups, face) == Family {}.counts()
      joins.nothing_sets_nothing(family(free, face))
    }
  }

  prove every piece: Piece {
    if can_set(@groups, free) { picked.get(piece) <= free.get(piece) }
  } by {
    prove has_enough(@groups, free, piece)
    prove is_well_picked(family(picked, piece.face), @groups, free, piece.face)
  }

  picked
}

spec fn is_well_picked(picked: Family, groups: [Piece], free: Tally, face: Face) -> Bool {
  (wanted, stock) = (family_in(groups, face), family(free, face).counts())
  joins.sets(picked.counts(), wanted, stock)
    and if joins.has_a_way(wanted, stock) { joins.is_within(picked.counts(), stock) } else { true }
}

// The typefaces that the copy uses.
pub fn Forme.faces(self) -> List<Face> {
  claim every piece: Piece { result.has(piece.face) or @wanted.get(piece) == 0 }

  var faces = List<Face>()
  for piece, _ in @wanted.counts {
    invariant every each, _ in @wanted.counts { _rest.has(each) or faces.has(each.face) }

    faces.push_unique(piece.face)
  }

  faces
}

fn set_family(edit tally: Tally, face: Face, counts: Family) {
  claim family(tally, face) == counts
  claim every piece: Piece {
    (piece.face == face and is_in_family(piece.sort)) or tally.get(piece) == (old tally).get(piece)
  }

  tally.set(Piece { face, sort: 'f' }, counts.f)
  tally.set(Piece { face, sort: 'i' }, counts.i)
  tally.set(Piece { face, sort: 'l' }, counts.l)
  tally.set(Piece { face, sort: ff }, counts.ff)
  tally.set(Piece { face, sort: fi }, counts.fi)
  tally.set(Piece { face, sort: fl }, counts.fl)
  tally.set(Piece { face, sort: ffi }, counts.ffi)
  tally.set(Piece { face, sort: ffl }, counts.ffl)
  tally.set(Piece { face, sort: fffi }, counts.fffi)
  tally.set(Piece { face, sort: fffl }, counts.fffl)
}
