// Where the tables and chairs go in a picture of a layout.
import ./furniture { Layout }

pub data Point { x: F64, y: F64 }
pub data Table { center: Point, width: F64, depth: F64, is_round: Bool = false }
pub data Seating { tables: List<Table> = [], chairs: List<Point> }

const chairs_at_a_desk = 2
const chairs_at_a_round_table = 6

pub fn arrange(layout: Layout, seats: Size, width: F64, depth: F64) -> Seating {
  match layout {
    :theatre => Seating { chairs: grid(seats, width, depth) }
    :classroom => desks(seats, width, depth)
    :cabaret => round_tables(seats, width, depth)
    :boardroom => long_table(seats, width, depth)
    :u_shape => horseshoe(seats, width, depth)
  }
}

// The middle of one of `count` equal pieces of a line.
fn spread(index: Int, count: Int, length: F64) -> F64 { (F64(index) + 0.5) / F64(count) * length }

fn grid(count: Size, width: F64, depth: F64) -> List<Point> {
  rows = (F64(count) * depth / width).sqrt().round().to_int_clamped(1, count + 1)
  columns = count.ceil_div(rows)
  List.filled_by(count, i => Point {
    x: spread(i % columns, columns, width),
    y: spread(i / columns, rows, depth),
  })
}

fn desks(seats: Size, width: F64, depth: F64) -> Seating {
  places = grid(seats.ceil_div(chairs_at_a_desk), width, depth)
  Seating {
    tables: places.map(it => Table {
      center: Point { ..it, y: it.y - 3.5 },
      width: 18.0,
      depth: 5.0,
    }),
    chairs: List.filled_by(seats, i => {
      desk = places[i / chairs_at_a_desk]
      Point {
        x: desk.x - 9.0 + spread(i % chairs_at_a_desk, chairs_at_a_desk, 18.0),
        y: desk.y + 3.5,
      }
    }),
  }
}

// The side of each table that's nearest the front is left empty.
fn round_tables(seats: Size, width: F64, depth: F64) -> Seating {
  places = grid(seats.ceil_div(chairs_at_a_round_table), width, depth)
  Seating {
    tables: places.map(center => Table { center, width: 14.0, depth: 14.0, is_round: true }),
    chairs: List.filled_by(seats, i => {
      center = places[i / chairs_at_a_round_table]
      angle = spread(i % chairs_at_a_round_table, chairs_at_a_round_table, 4.8) - 2.4
      Point { x: center.x + 11.5 * angle.sin(), y: center.y + 11.5 * angle.cos() }
    }),
  }
}

fn facing_rows(seats: Size, length: F64, near: F64, far: F64) -> List<Point> {
  List.filled_by(seats, i => Point {
    x: spread(i / 2, seats.ceil_div(2), length),
    y: if i % 2 == 0 { near } else { far },
  })
}

fn long_table(seats: Size, width: F64, depth: F64) -> Seating {
  center = Point { x: width / 2.0, y: depth / 2.0 }
  Seating {
    tables: [Table { center, width, depth: 18.0 }],
    chairs: facing_rows(seats, width, center.y - 14.0, center.y + 14.0),
  }
}

fn horseshoe(seats: Size, width: F64, depth: F64) -> Seating {
  at_the_end = min(seats / 3, 4)
  (length, span) = (width - 8.0, depth - 16.0)
  arms = [11.0, depth - 11.0].map(y => Table {
    center: Point { x: length / 2.0, y },
    width: length,
    depth: 6.0,
  })

  end = Table { center: Point { x: length - 3.0, y: depth / 2.0 }, width: 6.0, depth: span }
  end_chairs =
    List.filled_by(at_the_end, i => Point { x: width - 3.0, y: 8.0 + spread(i, at_the_end, span) })
  Seating {
    tables: arms + [end],
    chairs: facing_rows(seats - at_the_end, length, 3.0, depth - 3.0) + end_chairs,
  }
}

test "a picture has a chair for each seat, inside the room" {
  seats = each(0..=30)
  chairs = arrange(each(Layout.all), seats, 96.0, 72.0).chairs
  expect chairs.size == seats
  expect chairs.all(it => 0.0 <= it.x <= 96.0 and 0.0 <= it.y <= 72.0)
}
