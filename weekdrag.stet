// Creates, moves and stretches appointments by dragging on a week view.

pub module

import zone { Zone }
import ./src/appointment
import ./src/axis
import ./src/change
import ./src/conflicts
import ./src/days
import ./src/grid
import ./src/hours
import ./src/keys
import ./src/rules
import ./src/span
import ./src/stretch
import ./src/tiles
import ./src/view
import ./src/week

pub type PositiveDuration = rules.PositiveDuration

pub type Length = appointment.Length

pub type Span = span.Span
pub type AllDay = appointment.AllDay
pub type When = appointment.When
pub type Appointment = appointment.Appointment
pub type Action = change.Action
pub type Change = change.Change
pub type ClockTime = hours.ClockTime
pub type Hours = hours.Hours
pub type Weekday = hours.Weekday
pub type ForbiddenHours = hours.ForbiddenHours
pub type Rules = rules.Rules
pub type Edge = stretch.Edge
pub type Extent = axis.Extent
pub type Coordinate = view.Coordinate
pub type Point = view.Point
pub type Rect = view.Rect
pub type Layout = view.Layout
pub type PageLength = view.PageLength
pub type View = view.View
pub type ViewError = view.ViewError
pub type Piece = grid.Piece
pub type Tile = tiles.Tile
pub type Grip = tiles.Grip
pub type Hit = tiles.Hit
pub type Cause = conflicts.Cause
pub type Conflict = conflicts.Conflict
pub type Direction = keys.Direction
pub type Key = keys.Key
pub type Week = week.Week
pub type Event = week.Event
pub type Outcome = week.Outcome
pub type Preview = week.Preview
pub type PickUpError = week.PickUpError
pub type DuplicateId = week.DuplicateId

// Cuts a span at each of the zone's midnights inside it, and returns the pieces in order.
pub fn daily_pieces(whole: Span, zone: Zone) -> List<Span> { days.daily_pieces(whole, zone) }
