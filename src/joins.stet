// Chooses how to set the joined letters of one typeface.
//
// Taking the longest piece each time isn't enough. When the last ffi is gone, ff + i saves an f and
// f + fi saves an i, so the right one depends on which letter is scarce. In the same way, an fffi
// may have to be ff + fi, or f + ffi.

// A count for each joined group, and for each letter that the groups are made from. It describes
// either some copy, where `f` counts just the f's that are in no group, or some pieces of type.
pub data Family {
  f: Size = 0,
  i: Size = 0,
  l: Size = 0,
  ff: Size = 0,
  fi: Size = 0,
  fl: Size = 0,
  ffi: Size = 0,
  ffl: Size = 0,
  // There are no such pieces, so only copy has these.
  fffi: Size = 0,
  fffl: Size = 0,
}

// How many of the copy's groups are set whole, and how many of the long ones are set in two pieces.
// An fffi that isn't set as f + ffi counts as an ff and an fi, and it's the same for fffl. All the
// rest are set in single letters.
pub data Way {
  ff: Size = 0,
  fi: Size = 0,
  fl: Size = 0,
  ffi: Size = 0,
  ffl: Size = 0,
  ffi_as_ff_i: Size = 0,
  ffi_as_f_fi: Size = 0,
  ffl_as_ff_l: Size = 0,
  ffl_as_f_fl: Size = 0,
  fffi_as_f_ffi: Size = 0,
  fffl_as_f_ffl: Size = 0,
}

// A Family for proofs, whose counts have no limit.
pub spec data Counts {
  f: Int,
  i: Int,
  l: Int,
  ff: Int,
  fi: Int,
  fl: Int,
  ffi: Int,
  ffl: Int,
  fffi: Int,
  fffl: Int,
}

pub spec fn Family.counts(self) -> Counts {
  Counts {
    f: @f,
    i: @i,
    l: @l,
    ff: @ff,
    fi: @fi,
    fl: @fl,
    ffi: @ffi,
    ffl: @ffl,
    fffi: @fffi,
    fffl: @fffl,
  }
}

pub spec fn is_within(part: Counts, whole: Counts) -> Bool {
  0 <= part.f <= whole.f
    and 0 <= part.i <= whole.i
    and 0 <= part.l <= whole.l
    and 0 <= part.ff <= whole.ff
    and 0 <= part.fi <= whole.fi
    and 0 <= part.fl <= whole.fl
    and 0 <= part.ffi <= whole.ffi
    and 0 <= part.ffl <= whole.ffl
    and 0 <= part.fffi <= whole.fffi
    and 0 <= part.fffl <= whole.fffl
}

pub spec data Pairs { ff: Int, fi: Int, fl: Int }

// The copy's groups of two letters, along with those that this way makes of its fffi and fffl.
pub spec fn pairs(way: Way, wanted: Counts) -> Pairs {
  (with_i, with_l) = (wanted.fffi - way.fffi_as_f_ffi, wanted.fffl - way.fffl_as_f_ffl)
  Pairs { ff: wanted.ff + with_i + with_l, fi: wanted.fi + with_i, fl: wanted.fl + with_l }
}

// The way doesn't speak of more groups than the copy has.
pub spec fn suits(way: Way, wanted: Counts) -> Bool {
  way.fffi_as_f_ffi <= wanted.fffi
    and way.fffl_as_f_ffl <= wanted.fffl
    and way.ff <= pairs(way, wanted).ff
    and way.fi <= pairs(way, wanted).fi
    and way.fl <= pairs(way, wanted).fl
    and way.ffi + way.ffi_as_ff_i + way.ffi_as_f_fi <= wanted.ffi
    and way.ffl + way.ffl_as_ff_l + way.ffl_as_f_fl <= wanted.ffl
}

// The pieces that it takes to set the copy this way.
pub spec fn used(way: Way, wanted: Counts) -> Counts {
  short = pairs(way, wanted)
  (loose_ff, loose_fi, loose_fl) = (short.ff - way.ff, short.fi - way.fi, short.fl - way.fl)
  loose_ffi = wanted.ffi - way.ffi - way.ffi_as_ff_i - way.ffi_as_f_fi
  loose_ffl = wanted.ffl - way.ffl - way.ffl_as_ff_l - way.ffl_as_f_fl
  Counts {
    f: wanted.f
      + loose_fi
      + loose_fl
      + way.ffi_as_f_fi
      + way.ffl_as_f_fl
      + way.fffi_as_f_ffi
      + way.fffl_as_f_ffl
      + 2 * (loose_ff + loose_ffi + loose_ffl),
    i: wanted.i + loose_fi + loose_ffi + way.ffi_as_ff_i,
    l: wanted.l + loose_fl + loose_ffl + way.ffl_as_ff_l,
    ff: way.ff + way.ffi_as_ff_i + way.ffl_as_ff_l,
    fi: way.fi + way.ffi_as_f_fi,
    fl: way.fl + way.ffl_as_f_fl,
    ffi: way.ffi + way.fffi_as_f_ffi,
    ffl: way.ffl + way.fffl_as_f_ffl,
    fffi: 0,
    fffl: 0,
  }
}

pub spec fn works(way: Way, wanted: Counts, stock: Counts) -> Bool {
  suits(way, wanted) and is_within(used(way, wanted), stock)
}

pub spec fn has_a_way(wanted: Counts, stock: Counts) -> Bool {
  any way: Way { works(way, wanted, stock) }
}

// Every group is set whole while its own piece lasts, and no ffi or ffl is set in single letters
// while there's a piece that would join two of them. No ffi is left over while an fffi may lack an
// ff or an fi, and it's the same for ffl. No joined piece is overdrawn.
pub spec fn joins_while_they_last(way: Way, wanted: Counts, stock: Counts) -> Bool {
  taken = used(way, wanted)
  short = pairs(way, wanted)
  way.ff == min(short.ff, stock.ff)
    and way.fi == min(short.fi, stock.fi)
    and way.fl == min(short.fl, stock.fl)
    and way.ffi == min(wanted.ffi, stock.ffi)
    and way.ffl == min(wanted.ffl, stock.ffl)
    and (taken.ff <= stock.ff and taken.fi <= stock.fi and taken.fl <= stock.fl)
    and (taken.ffi <= stock.ffi and taken.ffl <= stock.ffl)
    and (way.ffi + way.ffi_as_ff_i + way.ffi_as_f_fi == wanted.ffi
      or (taken.ff == stock.ff and taken.fi == stock.fi))
    and (way.ffl + way.ffl_as_ff_l + way.ffl_as_f_fl == wanted.ffl
      or (taken.ff == stock.ff and taken.fl == stock.fl))
    and (way.fffi_as_f_ffi == wanted.fffi
      or taken.ffi == stock.ffi
      or (way.ff == short.ff and way.fi == short.fi))
    and (way.fffl_as_f_ffl == wanted.fffl
      or taken.ffl == stock.ffl
      or (way.ff == short.ff and way.fl == short.fl))
}

// Returns a way that works if any does. Otherwise, it's only single letters that fall short.
pub fn choose(wanted: Family, stock: Family) -> Way {
  claim suits(result, wanted.counts())
  claim joins_while_they_last(result, wanted.counts(), stock.counts())
  claim every other: Way {
    if works(other, wanted.counts(), stock.counts()) {
      works(result, wanted.counts(), stock.counts())
    }
  }

  (ffi, ffl) = (min(wanted.ffi, stock.ffi), min(wanted.ffl, stock.ffl))
  (split_ffi, split_ffl) = (wanted.ffi - ffi, wanted.ffl - ffl)
  (spare_fi, spare_fl) = (stock.fi - wanted.fi - wanted.fffi, stock.fl - wanted.fl - wanted.fffl)
  (most_f_fi, most_f_fl) = (min(split_ffi, max(spare_fi, 0)), min(split_ffl, max(spare_fl, 0)))

  // An fffi takes an ffi that's left over if it would get no fi, or if there aren't enough ff's for
  // the groups that nothing else would join.
  (most_f_ffi, most_f_ffl) = (min(wanted.fffi, stock.ffi - ffi), min(wanted.fffl, stock.ffl - ffl))
  (first_f_ffi, first_f_ffl) =
    (min(most_f_ffi, max(-spare_fi, 0)), min(most_f_ffl, max(-spare_fl, 0)))
  all_ff = wanted.ff + wanted.fffi + wanted.fffl
  unjoined = (split_ffi - most_f_fi) + (split_ffl - most_f_fl)
  lack_of_ff = max(all_ff - first_f_ffi - first_f_ffl + unjoined - stock.ff, 0)
  f_ffi = min(most_f_ffi, first_f_ffi + lack_of_ff)
  f_ffl = min(most_f_ffl, first_f_ffl + lack_of_ff - (f_ffi - first_f_ffi))

  (all_fi, all_fl) = (wanted.fi + wanted.fffi - f_ffi, wanted.fl + wanted.fffl - f_ffl)
  ff = min(all_ff - f_ffi - f_ffl, stock.ff)
  (fi, fl) = (min(all_fi, stock.fi), min(all_fl, stock.fl))

  // Only f + fi can make up for a lack of i's, so that many groups are kept back from ff + i. The
  // others go to ff + i first, which saves two f's where f + fi saves one. It's the same for l.
  lack_of_i = max(wanted.i + (all_fi - fi) + split_ffi - stock.i, 0)
  lack_of_l = max(wanted.l + (all_fl - fl) + split_ffl - stock.l, 0)

  // An ff goes first to the groups that nothing else would join.
  spare_ff = stock.ff - ff
  first_ff_i = min(split_ffi - most_f_fi, spare_ff)
  first_ff_l = min(split_ffl - most_f_fl, spare_ff - first_ff_i)
  left_ff = spare_ff - first_ff_i - first_ff_l
  more_ff_i = min(max(most_f_fi - lack_of_i, 0), left_ff)
  more_ff_l = min(max(most_f_fl - lack_of_l, 0), left_ff - more_ff_i)

  Way {
    ff,
    fi,
    fl,
    ffi,
    ffl,
    ffi_as_ff_i: first_ff_i + more_ff_i,
    ffi_as_f_fi: most_f_fi - more_ff_i,
    ffl_as_ff_l: first_ff_l + more_ff_l,
    ffl_as_f_fl: most_f_fl - more_ff_l,
    fffi_as_f_ffi: f_ffi,
    fffl_as_f_ffl: f_ffl,
  }
}

// Returns the pieces that it takes to set the copy this way.
fn Way.pieces(self, wanted: Family) -> Family {
  proved require suits(self, wanted.counts())

  claim result.counts() == used(self, wanted.counts())

  // No letter is dropped or added.
  claim result.f + result.fi + result.fl + 2 * (result.ff + result.ffi + result.ffl)
    == wanted.f
      + wanted.fi
      + wanted.fl
      + 2 * (wanted.ff + wanted.ffi + wanted.ffl)
      + 3 * (wanted.fffi + wanted.fffl)
  claim result.i + result.fi + result.ffi == wanted.i + wanted.fi + wanted.ffi + wanted.fffi
  claim result.l + result.fl + result.ffl == wanted.l + wanted.fl + wanted.ffl + wanted.fffl

  ff = @ff + @ffi_as_ff_i + @ffl_as_ff_l
  (fi, fl) = (@fi + @ffi_as_f_fi, @fl + @ffl_as_f_fl)
  (ffi, ffl) = (@ffi + @fffi_as_f_ffi, @ffl + @fffl_as_f_ffl)
  in_runs = 2 * (wanted.ff + wanted.ffi + wanted.ffl) + 3 * (wanted.fffi + wanted.fffl)
  Family {
    f: wanted.f + wanted.fi + wanted.fl + in_runs - fi - fl - 2 * (ff + ffi + ffl),
    i: wanted.i + wanted.fi + wanted.ffi + wanted.fffi - fi - ffi,
    l: wanted.l + wanted.fl + wanted.ffl + wanted.fffl - fl - ffl,
    ff,
    fi,
    fl,
    ffi,
    ffl,
  }
}

// These pieces set the copy with none to spare, and join its letters while the stock lasts.
pub spec fn sets(picked: Counts, wanted: Counts, stock: Counts) -> Bool {
  any way: Way {
    suits(way, wanted) and joins_while_they_last(way, wanted, stock) and picked == used(way, wanted)
  }
}

pub fn pick(wanted: Family, stock: Family) -> Family {
  claim result.counts() == used(choose(wanted, stock), wanted.counts())
  claim sets(result.counts(), wanted.counts(), stock.counts())
  claim if has_a_way(wanted.counts(), stock.counts()) { is_within(result.counts(), stock.counts()) }

  choose(wanted, stock).pieces(wanted)
}

pub proof fn nothing_sets_nothing(stock: Family) {
  claim sets(Family {}.counts(), Family {}.counts(), stock.counts())

  prove suits(Way {}, Family {}.counts())
}

pub fn is_enough(wanted: Family, stock: Family) -> Bool {
  claim result == has_a_way(wanted.counts(), stock.counts())

  way = choose(wanted, stock)
  taken = way.pieces(wanted)
  taken.f <= stock.f and taken.i <= stock.i and taken.l <= stock.l
}

// Less copy is never harder to set.
pub proof fn less_has_a_way(less: Counts, more: Counts, stock: Counts) {
  require is_within(less, more), has_a_way(more, stock)

  claim has_a_way(less, stock)

  prove every way: Way {
    if works(way, more, stock) { works(cut_down(way, less), less, stock) }
  }
}

spec fn cut_down(way: Way, wanted: Counts) -> Way {
  ffi = min(way.ffi, max(wanted.ffi, 0))
  ffl = min(way.ffl, max(wanted.ffl, 0))
  ffi_as_ff_i = min(way.ffi_as_ff_i, max(wanted.ffi - ffi, 0))
  ffl_as_ff_l = min(way.ffl_as_ff_l, max(wanted.ffl - ffl, 0))
  long = Way {
    fffi_as_f_ffi: min(way.fffi_as_f_ffi, max(wanted.fffi, 0)),
    fffl_as_f_ffl: min(way.fffl_as_f_ffl, max(wanted.fffl, 0)),
  }

  Way {
    ..long,
    ff: min(way.ff, max(pairs(long, wanted).ff, 0)),
    fi: min(way.fi, max(pairs(long, wanted).fi, 0)),
    fl: min(way.fl, max(pairs(long, wanted).fl, 0)),
    ffi,
    ffl,
    ffi_as_ff_i,
    ffi_as_f_fi: min(way.ffi_as_f_fi, max(wanted.ffi - ffi - ffi_as_ff_i, 0)),
    ffl_as_ff_l,
    ffl_as_f_fl: min(way.ffl_as_f_fl, max(wanted.ffl - ffl - ffl_as_ff_l, 0)),
  }
}
