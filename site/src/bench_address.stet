// The bench keeps its picks in its address, as in "?picked=body:H1-3,cuffs:H2-2", and only this
// file reads or writes that. Each name has the part that it was picked for, since a dye house can
// correct a lot to another.
//
// The address can name a lot that can't be picked just now, since it's withdrawn or its part was
// dropped. A change to the book leaves that name in, so the lot is picked again if it comes back.
// A person's own choice is written from the picks that they can see, and so forgets it.
import ../../share/matching { Pick }
import ../../share/standard { Part, Standard }
import ../../src/lots { Lot }
import ../../src/redyes { Answer, ShownRedye }
import ../../src/sets { ShownSet }

pub fn as_pick(lot: Lot) -> Pick {
  Pick { part: lot.entry.part, lot_id: lot.id, code: lot.entry.code, readings: lot.entry.readings }
}

// The lots that an address names and that can be picked now, in the standard's order.
pub fn picks_in(picked: Str, style_lots: [Lot], wanted: Standard) -> List<Pick> {
  named = lots_named(picked, style_lots)
  wanted.parts.filter_map(part => {
    named
      .first_where(lot => lot.entry.part == part and not lot.is_withdrawn)
      .map(lot => as_pick(lot))
  })
}

// The address after a person's own choice.
pub fn names_of(picks: [Pick]) -> Text {
  picks.map(pick => name_of(pick.part, pick.lot_id)).join(",")
}

// The address after a change to the book. A lot that's now for another part has left it, so no
// later correction can bring that back. This also gives an earlier link's ids their parts.
pub fn brought_up_to_date(picked: Str, style_lots: [Lot]) -> Text {
  names_of(lots_named(picked, style_lots).map(lot => as_pick(lot)))
}

pub fn link_to_set(lot_set: ShownSet) -> Href { link(lot_set.style_id, names_of(lot_set.picks)) }

// This picks the answer and the request's kept lots.
pub fn link_to_answer(redye: ShownRedye, answer: Answer) -> Href {
  kept = redye.kept.map(pick => name_of(pick.part, pick.lot_id))
  link(redye.style_id, (kept + [name_of(redye.part, answer.lot_id)]).join(","))
}

fn link(style_id: Int, picked: Str) -> Href { "/styles/{style_id}/bench?picked={picked}" }

fn name_of(part: Part, lot_id: Str) -> Text { "{part.name}:{lot_id}" }

// The lots that are still for the part that they're named for, with at most one for each part.
//
// Earlier links have only ids, which are taken for their lots' parts today. If two are now for one
// part, nothing says which was picked for it, so neither is.
fn lots_named(picked: Str, style_lots: [Lot]) -> List<Lot> {
  names = picked.split(',').list()
  named = style_lots.filter(lot => names.any(name => is_name_of(name, lot)))
  Part.all.filter_map(part => {
    [only] = named.filter(lot => lot.entry.part == part) else return none
    only
  })
}

// The first test saves writing out a name for each of a style's lots.
fn is_name_of(name: Str, lot: Lot) -> Bool {
  name.ends_with(lot.id) and (name == lot.id or name == name_of(lot.entry.part, lot.id))
}
