// The manners in which a group of letters can be set, and how many of a printing's groups get each.
// The picking lists tell the compositor this.
import ./joins { Counts, Family, Way }
import ./letters { letters_of }
import ./pieces { Face, Piece, Tally, ff, fffi, fffl, ffi, ffl, fi, fl }
import ./setting { Forme }

// A printing's groups of one kind take these in order.
pub table Manner | group: Char | sorts: List<Char> {
  ff             | ff          | [ff]
  f_f            | ff          | ['f', 'f']
  fi             | fi          | [fi]
  f_i            | fi          | ['f', 'i']
  fl             | fl          | [fl]
  f_l            | fl          | ['f', 'l']
  ffi            | ffi         | [ffi]
  ff_i           | ffi         | [ff, 'i']
  f_fi           | ffi         | ['f', fi]
  f_f_i          | ffi         | ['f', 'f', 'i']
  ffl            | ffl         | [ffl]
  ff_l           | ffl         | [ff, 'l']
  f_fl           | ffl         | ['f', fl]
  f_f_l          | ffl         | ['f', 'f', 'l']
  ff_fi          | fffi        | [ff, fi]
  f_ffi          | fffi        | ['f', ffi]
  ff_f_i         | fffi        | [ff, 'f', 'i']
  f_f_fi         | fffi        | ['f', 'f', fi]
  f_f_f_i        | fffi        | ['f', 'f', 'f', 'i']
  ff_fl          | fffl        | [ff, fl]
  f_ffl          | fffl        | ['f', ffl]
  ff_f_l         | fffl        | [ff, 'f', 'l']
  f_f_fl         | fffl        | ['f', 'f', fl]
  f_f_f_l        | fffl        | ['f', 'f', 'f', 'l']
}

// How many of the groups this way sets in this manner.
pub fn Manner.count(self, way: Way, wanted: Family) -> Int {
  // The pieces of two letters go to their own groups first, then to fffi, and then to fffl.
  (own_ff, own_fi, own_fl) =
    (min(way.ff, wanted.ff), min(way.fi, wanted.fi), min(way.fl, wanted.fl))
  with_i = share(wanted.fffi - way.fffi_as_f_ffi, way.ff - own_ff, way.fi - own_fi)
  left_ff = way.ff - own_ff - with_i.both - with_i.front
  with_l = share(wanted.fffl - way.fffl_as_f_ffl, left_ff, way.fl - own_fl)

  match self {
    :ff => own_ff
    :f_f => wanted.ff - own_ff
    :fi => own_fi
    :f_i => wanted.fi - own_fi
    :fl => own_fl
    :f_l => wanted.fl - own_fl
    :ffi => way.ffi
    :ff_i => way.ffi_as_ff_i
    :f_fi => way.ffi_as_f_fi
    :f_f_i => wanted.ffi - way.ffi - way.ffi_as_ff_i - way.ffi_as_f_fi
    :ffl => way.ffl
    :ff_l => way.ffl_as_ff_l
    :f_fl => way.ffl_as_f_fl
    :f_f_l => wanted.ffl - way.ffl - way.ffl_as_ff_l - way.ffl_as_f_fl
    :ff_fi => with_i.both
    :f_ffi => way.fffi_as_f_ffi
    :ff_f_i => with_i.front
    :f_f_fi => with_i.back
    :f_f_f_i => with_i.neither
    :ff_fl => with_l.both
    :f_ffl => way.fffl_as_f_ffl
    :ff_f_l => with_l.front
    :f_f_fl => with_l.back
    :f_f_f_l => with_l.neither
  }
}

// A number of four-letter groups, by which of their halves are joined.
data Halves { both: Int, front: Int, back: Int, neither: Int }

// The pieces for each half go to the first groups.
fn share(groups: Int, fronts: Int, backs: Int) -> Halves {
  with_front = min(fronts, groups)
  both = min(with_front, backs)
  Halves {
    both,
    front: with_front - both,
    back: backs - both,
    neither: groups - max(with_front, backs),
  }
}

// The manner of a joined group that has `earlier` of its kind before it in the forme.
pub fn of_group(forme: Forme, free: Tally, group: Piece, earlier: Size) -> Manner {
  (way, wanted) = (forme.way(free, group.face), forme.family(group.face))
  var given = 0
  for manner in Manner.all.filter(each => each.group == group.sort) {
    given += manner.count(way, wanted)
    if given > earlier { return manner }
  }

  panic("the counts cover the forme's groups")
}

// A manner's pieces print the letters of its group.
claim every manner: Manner {
  every face: Face {
    manner.sorts.flat_map(sort => letters_of(Piece { face, sort }))
      == letters_of(Piece { face, sort: manner.group })
  }
}

// How many groups of this kind the counts speak of.
spec fn groups_given(way: Way, wanted: Family, group: Char) -> Int {
  Manner.all.sum(manner => if manner.group == group { manner.count(way, wanted) } else { 0 })
}

// The counts give every group one manner.
pub proof fn counts_cover_the_groups(forme: Forme, free: Tally, group: Piece) {
  require pieces.can_join(group.sort)

  spec (way, wanted) = (forme.way(free, group.face), forme.family(group.face))
  claim every manner: Manner { manner.count(way, wanted) >= 0 }
  claim groups_given(way, wanted, group.sort) == forme.count_of(group)
}

// How many pieces of this sort it takes to follow the counts.
spec fn taken(way: Way, wanted: Family, sort: Char) -> Int {
  Manner.all.sum(manner => manner.count(way, wanted) * manner.sorts.count_of(sort))
}

// The same for every sort, along with the letters that are in no joined group.
spec fn all_taken(way: Way, wanted: Family) -> Counts {
  claim if joins.suits(way, wanted.counts()) { result == joins.used(way, wanted.counts()) }

  Counts {
    f: wanted.f + taken(way, wanted, 'f'),
    i: wanted.i + taken(way, wanted, 'i'),
    l: wanted.l + taken(way, wanted, 'l'),
    ff: taken(way, wanted, ff),
    fi: taken(way, wanted, fi),
    fl: taken(way, wanted, fl),
    ffi: taken(way, wanted, ffi),
    ffl: taken(way, wanted, ffl),
    fffi: taken(way, wanted, fffi),
    fffl: taken(way, wanted, fffl),
  }
}

// A compositor who follows the counts uses up just the pieces that were picked.
pub proof fn counts_use_what_is_picked(forme: Forme, free: Tally, face: Face) {
  spec (way, wanted) = (forme.way(free, face), forme.family(face))
  claim if forme.pick(free) returns picked {
    setting.family(picked, face).counts() == all_taken(way, wanted)
  }
}
