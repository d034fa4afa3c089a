# weekdrag
Creates, moves and stretches appointments by dragging on a week view.
