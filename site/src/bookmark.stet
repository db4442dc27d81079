// What's stored of a performance, so that it can carry on after a reload. Tabs have these from
// every version of the page so far.
import json { Json }
import ./drift
import ./duet { Span }
import ./performance { Performance }
import ./setting { Setting }
import ./signature
import ./siku { Piper }

// A tune that was kept with no setting is from when the lake was the only one.
pub data Bookmark is Json {
  seed: Int = 0,
  setting: Setting? = none,
  calls: List<KeptNote> = [],
  answers: List<KeptNote> = [],
  signature: Text = "",
}

// `foothold` is where the note's piper stood, and is stored under the name that it first had.
pub data KeptNote { start: Size, end: Size, foothold: F64 }
pub KeptNote is Json { foothold as "spot" }

pub fn Bookmark.new(show: Performance) -> Bookmark {
  Bookmark {
    seed: show.seed,
    setting: show.setting,
    calls: kept_notes(show, :pink),
    answers: kept_notes(show, :blue),
    signature: show.signature,
  }
}

fn kept_notes(show: Performance, piper: Piper) -> List<KeptNote> {
  var notes = List<KeptNote>()
  for round, breath in show.duet.breaths(piper) {
    notes.push(KeptNote {
      start: breath.start,
      end: breath.end,
      foothold: show.foothold(piper, round),
    })
  }

  notes
}

// The performance that was bookmarked, with its ink dry. This is none if it had no notes yet, or
// the bookmark is damaged.
pub fn Bookmark.resume(self, width: F64) -> Performance? {
  last_end = try (@calls + @answers).map(note => note.end).max()
  now = last_end + drift.flight_time + drift.spreading_time
  var footholds = Map<(Piper, Int), F64>()
  for round, note in @calls { footholds[(Piper.pink, round)] = note.foothold }
  for round, note in @answers { footholds[(Piper.blue, round)] = note.foothold }

  var show = Performance(@seed, width, setting: @setting else :lake)
  show.sign(signature.shortened(@signature))
  show.resumed(spans(@calls), spans(@answers), footholds, now)
}

fn spans(notes: [KeptNote]) -> List<Span> { notes.map(note => (Int(note.start), Int(note.end))) }
