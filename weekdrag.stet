// Creates, moves and stretches appointments by dragging on a week view.

pub module

import zone { Zone }
import ./src/appointment
import ./src/axis
import ./src/change
import ./src/conflicts
import ./src/days
import ./src/grid
import ./src/hours
import ./src/keys
import ./src/rules
import ./src/span
import ./src/stretch
import ./src/tiles
import ./src/view
import ./src/week

// The entry point, and what its methods take and return.
pub type Week = week.Week
pub type Event = week.Event
pub type Key = keys.Key
pub type Direction = keys.Direction
pub type Edge = stretch.Edge
pub type Outcome = week.Outcome

// What the caller shows.
pub type View = view.View
pub type Layout = view.Layout
pub type Hours = hours.Hours
pub type Point = view.Point
pub type Rect = view.Rect

// What a drag may do.
pub type Rules = rules.Rules
pub type ForbiddenHours = hours.ForbiddenHours
pub type Weekday = hours.Weekday

// Appointments, and changes to them.
pub type Appointment = appointment.Appointment
pub type When = appointment.When
pub type Span = span.Span
pub type AllDay = appointment.AllDay
pub type Change = change.Change
pub type Action = change.Action

// What to draw, and what's under the pointer.
pub type Preview = week.Preview
pub type Piece = grid.Piece
pub type Conflict = conflicts.Conflict
pub type Cause = conflicts.Cause
pub type Tile = tiles.Tile
pub type Hit = tiles.Hit
pub type Grip = tiles.Grip

// Failures.
pub type ViewError = view.ViewError
pub type DuplicateId = week.DuplicateId
pub type PickUpError = week.PickUpError

// Numbers with a range.
pub type ClockTime = hours.ClockTime
pub type Length = appointment.Length
pub type PositiveDuration = rules.PositiveDuration
pub type Coordinate = view.Coordinate
pub type Extent = axis.Extent
pub type PageLength = view.PageLength

// Cuts a span at each of the zone's midnights inside it, and returns the pieces in order.
pub fn daily_pieces(whole: Span, zone: Zone) -> List<Span> {
  claim result == days.daily_pieces(whole, zone)

  days.daily_pieces(whole, zone)
}
