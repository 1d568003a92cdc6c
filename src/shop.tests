import ./samples { case_of, shop_of }

fn standing(job: Str, text: Str) -> Standing { Standing { job, ordinal: 1, pieces: case_of(text) } }

const a = Piece { face: 1, sort: 'a' }

test "type that's tied up is free only to its own job, until it's released" {
  var shop = shop_of([("Caslon", "aaabb")])
  shop.tie_up(standing("menu", "aab"))
  expect shop.free_for("poster") == case_of("ab") and shop.free_for("menu") == case_of("aaabb")
  shop.release("menu")
  expect shop.free_for("poster") == case_of("aaabb")
}

test "two jobs can't tie up the same piece" {
  var shop = shop_of([("Caslon", "aaab")])
  shop.tie_up(standing("menu", "aa"))
  expect shop.tie_up(standing("poster", "baa")) fails Overdrawn { piece: a }
  shop.tie_up(standing("poster", "ab"))
  expect shop.free_for("card") == Tally.new()
}

test "a job's next printing takes the place of its last" {
  var shop = shop_of([("Caslon", "aab")])
  shop.tie_up(standing("menu", "aa"))
  shop.tie_up(standing("menu", "ab"))
  expect shop.standing == [standing("menu", "ab")]
}

test "the shop can't own less than is standing" {
  var shop = shop_of([("Caslon", "aaa")])
  shop.tie_up(standing("menu", "aa"))
  expect shop.set_owned(a, 1) fails Overdrawn { piece: a }
  shop.set_owned(a, 2)
}

test "each typeface has a name of its own" {
  var shop = shop_of([("Caslon", "")])
  expect shop.add_face(" caslon ") fails BadName { name: "caslon" }
  expect shop.add_face(" ") fails BadName { .. }
  expect shop.add_face("Gill") == 2
  shop.name_face(1, "CASLON")
  expect shop.face_name(1) == "CASLON" and shop.face_name(7) == "unnamed typeface 7"
}
