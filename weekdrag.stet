// Creates, moves and stretches appointments by dragging on a week view.

pub module

import zone { Zone }
import ./src/days
import ./src/span

pub type Span = span.Span

// Cuts a span at each of the zone's midnights inside it, and returns the pieces in order.
pub fn daily_pieces(whole: Span, zone: Zone) -> List<Span> { days.daily_pieces(whole, zone) }
