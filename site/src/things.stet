// The small things that a breath can print, and the ground that each of them needs.
import ./art/gorge_life
import ./art/life
import ./art/salt_life
import ./print/drawing { Drawing }

pub type Thing =
  | llama
  | cactus
  | flowers
  | flamingo
  | reed_boat
  | house
  | chapel
  | tree
  | salt_heap
  | truck
  | engine
  | rhea
  | fox
  | flag
  | cardon
  | raft
  | trout
  | bear
  | agave
  | palm
  | hut

// A field is the near ground that the path crosses, and a ridge is the edge of the land beyond it.
pub type Ground = field | ridge | water | salt

pub table suits(thing: Thing, ground: Ground) -> Bool {
  :llama or :rhea or :fox                  | :field or :salt      => true
  :cactus or :flowers or :agave or :bear   | :field               => true
  :house or :chapel or :tree or :cardon or :palm or :hut | :ridge => true
  :flamingo or :reed_boat or :raft or :trout | :water             => true
  :salt_heap or :truck or :engine or :flag | :salt                => true
  _                                        | _                    => false
}

// All of a kind are drawn alike, so that their sizes tell of their breaths.
pub fn Thing.drawing(self) -> Drawing {
  match self {
    :llama => life.llama().scaled(0.85)
    :cactus => life.cactus().scaled(0.8)
    :flowers => life.flowers().scaled(0.72)
    :flamingo => life.flamingo().scaled(1.2)
    :reed_boat => life.reed_boat()
    :house => life.house()
    :chapel => life.chapel()
    :tree => life.tree()
    :salt_heap => salt_life.heap().scaled(0.85)
    :truck => salt_life.truck()
    :engine => salt_life.engine()
    :rhea => salt_life.rhea().scaled(0.9)
    :fox => salt_life.fox().scaled(0.8)
    :flag => salt_life.flag()
    :cardon => salt_life.cardon()
    :raft => gorge_life.raft()
    :trout => gorge_life.trout()
    :bear => gorge_life.bear().scaled(0.9)
    :agave => gorge_life.agave().scaled(0.9)
    :palm => gorge_life.palm()
    :hut => gorge_life.hut()
  }
}
