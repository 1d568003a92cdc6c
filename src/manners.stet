// The manners in which a group of letters can be set, and how many of a printing's groups get each.
// The picking lists tell the compositor this.
import ./joins { Counts, Family, Way }
import ./letters { letters_of }
import ./pieces { Face, Piece, Tally, ff, ffi, ffl, fi, fl }
import ./setting { Forme }

// A printing's groups of one kind take these in order.
pub table Manner | group: Char | sorts: List<Char> {
  ff             | ff          | [ff]
  f_f            | ff          | ['f', 'f']
  fi             | fi          | [fi]
  f_i            | fi          | ['f', 'i']
  fl             | fl          | [fl]
  f_l            | fl          | ['f', 'l']
  ffi            | ffi         | [ffi]
  ff_i           | ffi         | [ff, 'i']
  f_fi           | ffi         | ['f', fi]
  f_f_i          | ffi         | ['f', 'f', 'i']
  ffl            | ffl         | [ffl]
  ff_l           | ffl         | [ff, 'l']
  f_fl           | ffl         | ['f', fl]
  f_f_l          | ffl         | ['f', 'f', 'l']
}

// How many of the groups this way sets in this manner.
pub fn Manner.count(self, way: Way, wanted: Family) -> Int {
  match self {
    :ff => way.ff
    :f_f => wanted.ff - way.ff
    :fi => way.fi
    :f_i => wanted.fi - way.fi
    :fl => way.fl
    :f_l => wanted.fl - way.fl
    :ffi => way.ffi
    :ff_i => way.ffi_as_ff_i
    :f_fi => way.ffi_as_f_fi
    :f_f_i => wanted.ffi - way.ffi - way.ffi_as_ff_i - way.ffi_as_f_fi
    :ffl => way.ffl
    :ff_l => way.ffl_as_ff_l
    :f_fl => way.ffl_as_f_fl
    :f_f_l => wanted.ffl - way.ffl - way.ffl_as_ff_l - way.ffl_as_f_fl
  }
}

// The manner of a joined group that has `earlier` of its kind before it in the forme.
pub fn of_group(forme: Forme, free: Tally, group: Piece, earlier: Size) -> Manner {
  (way, wanted) = (forme.way(free, group.face), forme.family(group.face))
  var given = 0
  for manner in Manner.all.filter(each => each.group == group.sort) {
    given += manner.count(way, wanted)
    if given > earlier { return manner }
  }

  panic("the counts cover the forme's groups")
}

// A manner's pieces print the letters of its group.
claim every manner: Manner {
  every face: Face {
    manner.sorts.flat_map(sort => letters_of(Piece { face, sort }))
      == letters_of(Piece { face, sort: manner.group })
  }
}

// How many groups of this kind the counts speak of.
spec fn groups_given(way: Way, wanted: Family, group: Char) -> Int {
  Manner.all.sum(manner => if manner.group == group { manner.count(way, wanted) } else { 0 })
}

// The counts give every group one manner.
pub proof fn counts_cover_the_groups(forme: Forme, free: Tally, group: Piece) {
  require pieces.is_joined(group.sort)

  spec (way, wanted) = (forme.way(free, group.face), forme.family(group.face))
  claim every manner: Manner { manner.count(way, wanted) >= 0 }
  claim groups_given(way, wanted, group.sort) == forme.count_of(group)
}

// How many pieces of this sort it takes to follow the counts.
spec fn taken(way: Way, wanted: Family, sort: Char) -> Int {
  Manner.all.sum(manner => manner.count(way, wanted) * manner.sorts.count_of(sort))
}

// The same for every sort, along with the letters that are in no joined group.
spec fn all_taken(way: Way, wanted: Family) -> Counts {
  claim result == joins.used(way, wanted.counts())

  Counts {
    f: wanted.f + taken(way, wanted, 'f'),
    i: wanted.i + taken(way, wanted, 'i'),
    l: wanted.l + taken(way, wanted, 'l'),
    ff: taken(way, wanted, ff),
    fi: taken(way, wanted, fi),
    fl: taken(way, wanted, fl),
    ffi: taken(way, wanted, ffi),
    ffl: taken(way, wanted, ffl),
  }
}

// A compositor who follows the counts uses up just the pieces that were picked.
pub proof fn counts_use_what_is_picked(forme: Forme, free: Tally, face: Face) {
  spec (way, wanted) = (forme.way(free, face), forme.family(face))
  claim if forme.pick(free) returns picked {
    setting.family(picked, face).counts() == all_taken(way, wanted)
  }
}
