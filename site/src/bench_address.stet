// How the bench's address names its picks, as in "body:H1-3,cuffs:H2-2". Each has the part that it
// was picked for, since a dye house can correct a lot to another.
import ../../share/matching { Pick }
import ../../share/standard { Part }
import ../../src/lots { Lot }

pub fn name_of(part: Part, lot_id: Str) -> Text { "{part.name}:{lot_id}" }

pub fn names_of(picks: [Pick]) -> Text {
  picks.map(pick => name_of(pick.part, pick.lot_id)).join(",")
}

// The lots that are still for the part that they're named for, with at most one for each part.
//
// Earlier links have only ids, which are taken for their lots' parts today. If two are now for one
// part, nothing says which was picked for it, so neither is.
pub fn lots_named(picked: Str, style_lots: [Lot]) -> List<Lot> {
  names = picked.split(',').list()
  named = style_lots.filter(lot => names.has(name_of(lot.entry.part, lot.id)) or names.has(lot.id))
  Part.all.filter_map(part => {
    [only] = named.filter(lot => lot.entry.part == part) else return none
    only
  })
}
