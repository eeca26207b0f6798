// The starting points that the tests of several features share.
import ./chamber { Chamber }

// The order is Cy (3 minutes), bo (6, with ann's), Flo, Di and Ed.
pub fn crowded() -> Chamber {
  chamber = Chamber()
  (ann, bo) = (chamber.resident("ann", :oppose), chamber.spokesperson("bo", :oppose))
  expect ann.give(bo) == ""
  _ = (chamber.at_desk("Cy", :support), chamber.at_desk("Di", :support))
  _ = (chamber.at_desk("Ed", :oppose), chamber.at_desk("Flo", :neutral))
  chamber
}

// Ann has just started, and Bo and Cy are waiting.
pub fn ann_speaking() -> Chamber {
  chamber = Chamber()
  _ = chamber.three_residents()
  chamber.open()
  chamber.start_next()
  chamber
}
