// Who is looking at the page. This only chooses what to draw, since the server checks every call.
import ../../src/account { Me }

pub fn is_dyer(me: Me) -> Bool { me.allowed.has(:enter_lots) }
