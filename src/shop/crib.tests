fn crib_of(rings: Count, pins: Count) -> Crib {
  Crib { counts: Map.of_pairs([("ring", rings), ("pin", pins)]) }
}

test "the same applicator at both ends needs two, and a bare end needs none" {
  crib = crib_of(1, 2)
  expect crib.shortage(Tooling { left: "ring", right: "ring" }) == "ring"
  expect crib.shortage(Tooling { left: "pin", right: "pin" }) is none
  expect crib.shortage(Tooling { left: each("pin", "none"), right: each("ring", "none") }) is none
}

test "a shortage names the left applicator if both are short" {
  crib = crib_of(1, 0)
  expect crib.shortage(Tooling { left: "tab", right: "pin" }) == "tab"
  expect crib.shortage(Tooling { left: each("ring", "none"), right: "pin" }) == "pin"
}

test "an applicator that's on the right press counts, and one on the other press doesn't" {
  presses = Presses { left: "ring", right: "pin" }
  expect crib_of(0, 0).can_equip(presses, Tooling { left: "ring", right: "pin" })
  expect not crib_of(1, 0).can_equip(presses, Tooling { left: "pin", right: "ring" })
  expect not crib_of(0, 0).can_equip(presses, Tooling { left: "ring", right: "ring" })
  expect crib_of(1, 0).can_equip(presses, Tooling { left: "ring", right: "ring" })
}

test "only the applicators that are changed to leave the crib" {
  var crib = crib_of(2, 2)
  crib.equip(Presses {}, Tooling { left: "ring", right: "ring" })
  crib.equip(Presses { left: "pin" }, Tooling { left: "pin", right: "pin" })
  crib.equip(Presses { left: "ring" }, Tooling { left: "none", right: "none" })
  expect crib == crib_of(0, 1)
  crib.give_back("ring")
  expect crib == crib_of(1, 1)
}

test "applicators can be taken out together if there are enough of each" {
  var crib = crib_of(2, 1)
  expect crib.first_lacking(["ring", "pin", "ring", "ring"]) == "ring"
  expect crib.first_lacking(["ring", "tab"]) == "tab"
  expect crib.first_lacking(["ring", "pin", "ring"]) is none
  crib.take_out(["ring", "pin"])
  expect crib == crib_of(1, 0)
}
