import ../rules/furniture { Layout }
import ../rules/seating { arrange }

// Draws a layout inside an SVG, with people in the first `taken` of its seats.
pub view Furniture(layout: Layout, seats: Size, taken: Int, width: F64, depth: F64) {
  live placed = arrange(layout, seats, width, depth)

  <g class="furniture">
    for i, it in @placed.tables key i {
      <rect
        x={it.center.x - it.width / 2.0}
        y={it.center.y - it.depth / 2.0}
        width={it.width}
        height={it.depth}
        rx={if it.is_round { it.width } else { 1.5 }}
      />
    }
    for i, chair in @placed.chairs key i {
      <circle class.taken={i < taken} cx={chair.x} cy={chair.y} r="2.7"/>
    }
  </g>
}

pub view LayoutPicture(layout: Layout) {
  <svg viewBox="-2 -2 64 44" width="44" aria-hidden="true" data-layout={layout}>
    <Furniture layout={layout} seats={12} taken={12} width={60.0} depth={40.0}/>
  </svg>
}
