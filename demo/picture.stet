// Draws a week as an SVG. Any other canvas would use the same calls.
import markup
import weekdrag { Rect, Week }

pub fn draw(week: Week) -> Html {
  bounds = week.bounds()
  shapes = background(week) + appointments(week) + drag(week)
  """
    <svg xmlns="http://www.w3.org/2000/svg" width="{bounds.x + bounds.width + 10}"
      height="{bounds.y + bounds.height + 10}" font-family="sans-serif" font-size="11">{shapes}</svg>
    """
}

fn background(week: Week) -> List<Html> {
  view = week.view()
  bounds = week.bounds()
  var shapes = week.fold_rects().map(fold => box(fold, "#e4e4e7", "none"))
  for hour in 0..24 {
    y = week.y_of(1h * hour)
    if week.fold_rects().any(fold => fold.y < y < fold.y + fold.height) { continue }
    shapes.push(box(Rect { ..bounds, y, height: 1 }, "#e4e4e7", "none"))
    shapes.push(label(10, y + 4, "{hour.zero_pad(2)}:00"))
  }

  for column, date in view.days {
    x = bounds.x + column * view.layout.day_width
    shapes.push(box(Rect { ..bounds, x, width: view.layout.day_width }, "none", "#d4d4d8"))
    shapes.push(label(x + 5, bounds.y - 8, "{date}"))
  }

  shapes
}

fn appointments(week: Week) -> List<Html> {
  var shapes = List<Html>()
  for tile in week.tiles() {
    rect = tile.piece.rect
    shapes.push(box(rect, "#bfdbfe", "white"))
    shapes.push(label(rect.x + 5, rect.y + 15, tile.id))
  }

  shapes
}

fn drag(week: Week) -> List<Html> {
  preview = week.preview() else return []
  ghosts = preview.ghosts.map(ghost => box(ghost.rect, "#2563eb22", "#2563eb"))
  marks = preview.conflicts.flat_map(conflict => conflict.marks)
  ghosts + marks.map(mark => box(mark, "#dc262655", "#dc2626"))
}

fn box(rect: Rect, fill: Str, stroke: Str) -> Html {
  """
    <rect x="{rect.x}" y="{rect.y}" width="{rect.width}" height="{rect.height}" fill="{fill}"
      stroke="{stroke}"/>
    """
}

fn label(x: Int, y: Int, text: Str) -> Html { "<text x='{x}' y='{y}'>{text}</text>" }
