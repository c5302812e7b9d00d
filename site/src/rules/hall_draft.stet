// A hall while its form is being filled in.
import unicode
import ./building { Building, Hall, Part, Seats }
import ./furniture { Equipment, Layout }
import ./wording { in_sentence }

// `seats` has an entry for each layout, which is blank if the part can't take that one.
pub data PartDraft {
  name: Text = "",
  seats: List<Seats?> = Layout.all.map(_ => none),
  equipment: List<Equipment> = [],
  usual: Layout = :boardroom,
}

pub data HallDraft { id: Int, name: Text = "", parts: List<PartDraft> = [PartDraft {}] }
pub data Mistake { message: Text }

pub fn HallDraft.from(hall: Hall) -> HallDraft {
  parts = hall.parts.map(part => {
    seats: List<Seats?> = Layout.all.map(layout => part.seats_in(layout))
    PartDraft { name: part.name, seats, equipment: part.equipment, usual: part.usual }
  })

  HallDraft { id: hall.id, name: hall.name, parts }
}

// A room with no folding walls has just the one name.
pub fn HallDraft.finish(self, building: Building) -> Hall {
  name = checked_name(@name)
  parts = @parts.map(part => part.finish(if @parts.size == 1 { name } else { part.name }))
  hall = Hall { id: @id, name, parts }
  check_names_differ(building.including(hall))
  hall
}

fn PartDraft.finish(self, typed_name: Str) -> Part {
  name = checked_name(typed_name)
  seats: Map<Layout, Seats> = Map.of(Layout.all, layout => (layout, @seats[Int(layout)] else 0))
  part = Part { name, seats, equipment: @equipment, usual: @usual }
  if part.seats_in(@usual) == 0 {
    fail Mistake {
      message: "{name} is usually set out as {in_sentence(@usual)}, so give its seats for that.",
    }
  }

  part
}

fn checked_name(typed: Str) -> Text {
  name = unicode.trim(typed)
  if name.is_empty() {
    fail Mistake { message: "Every room and part needs a name." }
  }

  name
}

fn check_names_differ(building: Building) {
  var seen = Set<Text>()
  for room in building.rooms() {
    name = building.name(room)
    if seen.has(unicode.name_key(name)) {
      fail Mistake { message: "Two rooms would be called {name}." }
    }

    seen.add(unicode.name_key(name))
  }
}
