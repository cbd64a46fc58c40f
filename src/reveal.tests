// After the finish, Tab shows what really happened.
import ./app { App }
import ./fossil { Trait }
import ./reader { Portrait, Sheet }
import ./view

fn sheet_after(keys: Str, number: u64 = 1) -> Sheet {
  view.sheet_of(view.after(keys, App.new(number)), (80, each(24, 35)))
}

fn words_for(creature: Portrait) -> Text {
  Trait.all.map(part => part.word(creature.forms[Int(part)])).join(" ")
}

test "the first ancestor of puzzle 1 is the one that lived" {
  founder = sheet_after("fy\thhhh").portrait()
  expect words_for(founder) == "none none none fins none fang"
  expect founder.title == "Ancestor of 12" and founder.age == "lived in layer 1"
}

test "puzzle 1 shows all 18 of its changes, and all 25 layers of gap" {
  listing = sheet_after("fy\t").listing()
  expect listing.change_counts == [4, 3, 4, 1, 2, 4] and listing.gaps == 25
  expect listing.drawing.limbs.sum(limb => limb.count()) == 18
  expect listing.heading == "What really happened"
}
