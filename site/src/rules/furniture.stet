// The seating layouts, the equipment, and how long it takes to move the furniture.

pub table Layout | label: Str {
  theatre        | "Theatre"
  classroom      | "Classroom"
  cabaret        | "Cabaret"
  boardroom      | "Boardroom"
  u_shape        | "U-shape"
}

pub table Equipment | label: Str {
  screen            | "Screen"
  video             | "Video link"
  microphones       | "Microphones"
  whiteboard        | "Whiteboard"
}

// The time to open or close one folding wall.
pub const wall_minutes = 10

// The time to rearrange one part of a hall. Classroom, boardroom and U-shape share their long
// tables, cabaret needs round ones from the store, and theatre has only chairs.
pub table change_minutes(from: Layout, to: Layout) -> Int {
  :theatre               | :theatre               => 0
  :classroom             | :classroom             => 0
  :cabaret               | :cabaret               => 0
  :boardroom             | :boardroom             => 0
  :u_shape               | :u_shape               => 0
  :boardroom or :u_shape | :boardroom or :u_shape => 5
  _                      | :theatre               => 10
  :theatre               | _                      => 15
  :cabaret               | _                      => 20
  _                      | :cabaret               => 20
  _                      | _                      => 10
}

// Every change takes time, and leaving the furniture alone takes none.
claim every from: Layout {
  every to: Layout {
    if from == to { change_minutes(from, to) == 0 } else { change_minutes(from, to) > 0 }
  }
}
