// What's stored of a performance, so that it can carry on after a reload. Tabs have these from
// every version of the page so far.
import json { Json }
import ./drift
import ./duet { Span }
import ./performance { Performance }
import ./setting { Setting }
import ./signature
import ./siku { Piper }

// A tune that was kept with no setting is from when the lake was the only one.
pub data Bookmark is Json {
  seed: Int = 0,
  setting: Setting? = none,
  calls: List<KeptNote> = [],
  answers: List<KeptNote> = [],
  signature: Text = "",
}

// `spot` is where the note's piper stood.
pub data KeptNote { start: Size, end: Size, spot: F64 }

pub fn Bookmark.new(show: Performance) -> Bookmark {
  Bookmark {
    seed: show.seed,
    setting: show.setting,
    calls: kept_notes(show, :pink),
    answers: kept_notes(show, :blue),
    signature: show.signature,
  }
}

fn kept_notes(show: Performance, piper: Piper) -> List<KeptNote> {
  var notes = List<KeptNote>()
  for round, breath in show.duet.breaths(piper) {
    notes.push(KeptNote { start: breath.start, end: breath.end, spot: show.spot(piper, round) })
  }

  notes
}

// The performance that was bookmarked, with its ink dry. This is none if it had no notes yet, or
// the bookmark is damaged.
pub fn Bookmark.resume(self, width: F64) -> Performance? {
  last_end = try (@calls + @answers).map(note => note.end).max()
  now = last_end + drift.flight_time + drift.spreading_time
  var spots = Map<(Piper, Int), F64>()
  for round, note in @calls { spots[(Piper.pink, round)] = note.spot }
  for round, note in @answers { spots[(Piper.blue, round)] = note.spot }

  var show = Performance(@seed, width, setting: @setting else :lake)
  show.sign(signature.shortened(@signature))
  show.resumed(spans(@calls), spans(@answers), spots, now)
}

fn spans(notes: [KeptNote]) -> List<Span> { notes.map(note => (Int(note.start), Int(note.end))) }
