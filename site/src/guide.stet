// The words under the picture, which teach the duet a step at a time.
import ./duet { Duet }
import ./keepsakes
import ./setting { Setting }
import ./tune { round_count }

const lesson_rounds = 2
const low_air = 1600
const long_pause = 3000

pub fn advice(duet: Duet, setting: Setting) -> Text {
  if duet.is_finished() { return farewell(duet, setting) }
  if duet.phase == :resting {
    return "Out of air. Rest against her a moment, and sway back."
  }

  if duet.phase == :calling and duet.air < low_air {
    return "Your poncho is nearly empty. Sway back to breathe."
  }

  if duet.calls.is_empty() {
    return "You are {setting.whereabouts}. Lean toward her to blow your first note."
  }

  if duet.answers.size == round_count { return "The last note is hers." }
  if is_paused(duet) { return "Take your time. She is keeping the place." }
  if duet.calls.size <= lesson_rounds {
    if duet.phase == :calling {
      return "That is your note. Now sway back, and she will answer."
    }

    return "Breathe while she plays, then lean in again."
  }

  if duet.overlaps().any(overlap => overlap.round >= duet.calls.size - 3) {
    "Keep rocking. Purple prints wherever your notes overlap."
  } else {
    "Sway back more slowly, so that your note lingers into hers."
  }
}

fn farewell(duet: Duet, setting: Setting) -> Text {
  shared = duet.overlaps()
  if shared.is_empty() {
    return "You printed {setting.title} together. Linger next time, and the birds will come."
  }

  bird_count = shared.count(overlap => keepsakes.is_bird(overlap.round))
  birds = bird_count.with_noun("bird", "birds")
  terraces = (shared.size - bird_count).with_noun("terrace", "terraces")
  "You printed {setting.title} together. The moments you shared made {birds} and {terraces}."
}

fn is_paused(duet: Duet) -> Bool {
  duet.phase == :waiting and duet.answers.last() is some(last) and duet.now - last.end > long_pause
}

// What the picture shows, for someone who can't see it.
pub fn description(duet: Duet, setting: Setting) -> Text {
  shared = duet.overlaps().size.with_noun("shared moment", "shared moments")
  played = "{duet.notes_played()} of {2 * round_count} notes played"
  "Two pipers {setting.whereabouts}, with {played} and {shared}"
}
