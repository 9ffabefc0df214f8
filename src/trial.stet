// One trial, as it's stored.
import server/store
import ./terms { Terms }

pub type Trial { pub readonly terms: Terms }
pub Trial is store.Row
pub Trial is Equal

pub fn Trial.new(take terms: Terms) -> Trial { Trial { terms } }
