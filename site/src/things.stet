// The small things that a breath can print, and the ground that each of them needs.
import ./art/life
import ./print/drawing { Drawing }

pub type Thing = llama | cactus | flowers | flamingo | reed_boat | house | chapel | tree

// A field is the near ground that the path crosses, and a ridge is the edge of the land beyond it.
pub type Ground = field | ridge | water

pub table suits(thing: Thing, ground: Ground) -> Bool {
  :llama or :cactus or :flowers | :field => true
  :house or :chapel or :tree    | :ridge => true
  :flamingo or :reed_boat       | :water => true
  _                             | _      => false
}

// All of a kind are drawn alike, so that their sizes tell of their breaths.
pub fn Thing.drawing(self) -> Drawing {
  match self {
    :llama => life.llama().scaled(0.85)
    :cactus => life.cactus().scaled(0.8)
    :flowers => life.flowers().scaled(0.72)
    :flamingo => life.flamingo().scaled(1.2)
    :reed_boat => life.reed_boat()
    :house => life.house()
    :chapel => life.chapel()
    :tree => life.tree()
  }
}
