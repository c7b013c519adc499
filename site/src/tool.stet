// What a drag on the paper does.
pub table Tool | label: Str | hint: Str {
  draw         | "Draw"     | "Go over a line as often as you like. Your latest tries count the most."
  split        | "Split"    | "Flick across a line to pull it apart, or along it, between two tries."
  merge        | "Merge"    | "Flick through two lines, or from the end of one to the next."
  lift         | "Lift"     | "Flick a line to lift its ink. Flick its ghosts to ink it again."
  trim         | "Trim"     | "Flick a line to bare it between two junctions. Flick the gap to ink it again."
}

// Shift merges and Alt splits, so that nobody has to put the pencil down for one flick.
pub fn Tool.for_press(self, event: PointerEvent) -> Tool {
  if event.shift { :merge } else if event.alt { :split } else { self }
}
