// The pipers play a finished tune through by themselves, at a dancing pace. They keep to the same
// rules as before, and all that this does is rock for you.
import ./performance { Performance }
import ./walk { Aim, closest_gap }

const count_in = 800
const beat = 190

// How many beats each note of a phrase lasts, with a huayno's short, long, short in the middle.
const rhythm = [2, 2, 1, 2, 1, 2, 2, 4]

// This is as far outside leaning in as the closest gap is inside it, so that your notes and hers
// come equally late.
const swayed_gap = 290.0

pub fn after(finished: Performance) -> Performance { finished.from_the_top(swayed_gap) }

pub fn aim(show: Performance) -> Aim {
  :toward(show.walk.her - (if is_your_beat(show.duet.now) { closest_gap } else { swayed_gap }))
}

fn is_your_beat(now: Int) -> Bool {
  if now < count_in { return false }
  beats = (now - count_in) / beat % rhythm.sum()
  var note = 0
  while rhythm[..note + 1].sum() <= beats { note += 1 }
  note % 2 == 0
}
