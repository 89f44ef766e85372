// The apprentice's tools.
import ./opening { Kind }

pub table Tool | title: Str       | key: Literal | kind: Kind? {
  round        | "Round arch"     | "1"          | :round
  pointed      | "Pointed arch"   | "2"          | :pointed
  segmental    | "Segmental arch" | "3"          | :segmental
  window       | "Window"         | "4"          | :window
  bullseye     | "Bullseye"       | "5"          | :bullseye
  brush        | "Brush"          | "b"          | none
  outline      | "Outline"        | "o"          | none
  move         | "Move"           | "m"          | none
  center       | "Center"         | "c"          | none
  erase        | "Erase"          | "e"          | none
  pan          | "Look closer"    | "h"          | none
  sun          | "Sun"            | "s"          | none
}

pub fn Tool.has_tape(self) -> Bool { @kind is not none or self is :outline | :move | :center }

pub table hint(tool: Tool) -> Str {
  :brush    => "Brush a pattern ahead of the work, for dark bricks to pick out."
  :outline  => "Draw a new skyline, from one side to the other."
  :move     => "Drag a corner or an opening. Pull an edge to make a corner."
  :center   => "Tap an opening to put it midway between its neighbors."
  :erase    => "Tap an opening or a corner, or rub out a pattern."
  :pan      => "Scroll or pinch to zoom, and drag to move about."
  :sun      => "Drag the sun across the sky, to rake its light over the wall."
  :bullseye => "Drag across the wall, or tap it."
  else      => "Drag a box on the wall. Reach the ground for a doorway."
}

// Each picture is an SVG path in a square of 24, drawn like the icons beside it.
pub table picture(tool: Tool) -> Literal {
  :round     => "M5 21V11a7 7 0 0 1 14 0v10z"
  :pointed   => "M5 21v-8q0-7 7-10q7 3 7 10v8z"
  :segmental => "M4 21V8q8-7 16 0v13z"
  :window    => "M3 4h18M6 4v17h12V4M12 4v17M6 12h12"
  :bullseye  => "M12 3a9 9 0 1 0 .01 0M12 8a4 4 0 1 0 .01 0"
  :brush     => "M21 3L10 12l3 3zM10 12c-4 0-3 6-7 8c5 2 10 0 10-5"
  :outline   => "M3 21V11l6-7l5 6h3V7h4v14"
  :move      => "M12 3v18M3 12h18M9 6l3-3l3 3M9 18l3 3l3-3M6 9l-3 3l3 3M18 9l3 3l-3 3"
  :center    => "M2 4v16M22 4v16M9 7h6v10H9zM2 12h7M15 12h7"
  :erase     => "M3 15L14 4l7 7l-9 9H8zM8 10l7 7M12 20h9"
  :pan       => "M10 3a7 7 0 1 0 .01 0M15 15l6 6M10 7v6M7 10h6"
  :sun       => "M12 8a4 4 0 1 0 .01 0M12 2v2M12 20v2M2 12h2M20 12h2M5 5l1 1M18 18l1 1M5 19l1-1M18 6l1-1"
}
