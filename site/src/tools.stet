// What the student can do with the pointer.
import shading { Vec2 }
import ./herd
import ./hollows
import ./world { Order }

// `reach` is the radius of what it touches, in plots.
pub table Tool | label: Str | reach: F32         | hint: Str {
  graze        | "Graze"    | herd.reach         | "Click or drag to call the goats, who graze that patch bare."
  sow          | "Sow"      | world.sowing_reach | "Drag to scatter seed. It lies dormant until the soil is wet enough."
  dig          | "Dig"      | hollows.radius     | "Click or drag to dig hollows. They catch runoff until they silt up."
  move         | "Move"     | 0                  | "Drag to move about. Scroll or pinch to zoom."
}

pub fn Tool.order_at(self, place: Vec2) -> Order? {
  match self {
    :graze => :graze(place)
    :sow => :sow(place)
    :dig => :dig(place)
    :move => none
  }
}
