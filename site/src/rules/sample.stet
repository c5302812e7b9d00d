// The building that a first visit starts with.
import ./building { Building, Hall, Part, Room, Seats }
import ./furniture { Equipment, Layout }

pub const great_hall = Room { hall: 1, first: 0, last: 2 }
pub const oak_and_elm = Room { hall: 1, first: 0, last: 1 }
pub const elm_and_ash = Room { hall: 1, first: 1, last: 2 }
pub const oak = Room { hall: 1, first: 0, last: 0 }
pub const elm = Room { hall: 1, first: 1, last: 1 }
pub const ash = Room { hall: 1, first: 2, last: 2 }
pub const garden_suite = Room { hall: 2, first: 0, last: 1 }
pub const fern = Room { hall: 2, first: 0, last: 0 }
pub const ivy = Room { hall: 2, first: 1, last: 1 }
pub const library = Room { hall: 3, first: 0, last: 0 }

// `seats` is in the order of the layouts: theatre, classroom, cabaret, boardroom and U-shape.
fn part(name: Str, seats: [Seats], usual: Layout, equipment: [Equipment]) -> Part {
  Part { name, seats: Map.of(Layout.all, layout => (layout, seats[Int(layout)])), equipment, usual }
}

pub fn offices() -> Building {
  great_parts: List<Part> = [
    part("Oak", [50, 24, 30, 16, 14], :theatre, [:screen, :microphones, :video]),
    part("Elm", [40, 18, 24, 14, 12], :classroom, [:screen, :whiteboard]),
    part("Ash", [40, 18, 24, 14, 12], :boardroom, [:screen, :microphones, :whiteboard]),
  ]
  garden_parts: List<Part> = [
    part("Fern", [24, 12, 18, 12, 10], :boardroom, [:screen, :video]),
    part("Ivy", [20, 10, 12, 10, 8], :u_shape, [:whiteboard]),
  ]
  library_part = part("Library", [0, 0, 0, 8, 0], :boardroom, [:screen, :video, :whiteboard])

  Building {
    halls: [
      Hall { id: 1, name: "Great Hall", parts: great_parts },
      Hall { id: 2, name: "Garden Suite", parts: garden_parts },
      Hall { id: 3, name: "Library", parts: [library_part] },
    ],
  }
}
