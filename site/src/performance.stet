// One playing of one tune. It joins the walk to the duet, and has the pipers' bodies follow both.
import ./drift
import ./duet { Duet, Span, Tick }
import ./pose { Pose, is_shoulder_to_shoulder }
import ./setting { Setting }
import ./siku { Piper }
import ./tune
import ./walk { Aim, Walk }

// This many milliseconds is enough to reach the middle of the widest sheet, and settle there.
const longest_stroll = 30_000

pub type Performance {
  pub readonly seed: Int,
  pub readonly setting: Setting,
  pub readonly duet: Duet,
  pub readonly walk: Walk,
  pub readonly pink: Pose,
  pub readonly blue: Pose,
  // The words in the field, with any spaces at their ends.
  pub readonly signature: Text = "",
  // Where each piper stood to play each round, as a share of the sheet's width.
  pub readonly footholds: Map<(Piper, Int), F64> = Map(),
}
  // The pipers' bodies are always where they stand, whether or not any time has passed.
  claim @pink.x == @walk.you
  claim identical(@blue.x, pose.her_position(@walk, @blue.resting))

pub fn Performance.new(seed: Int, width: F64, setting: Setting = :lake) -> Performance {
  // A new tune starts unsigned.
  claim result.signature == ""

  start = Walk(width)
  Performance {
    seed,
    setting,
    duet: Duet(tune.compose(seed)),
    walk: start,
    pink: Pose { x: start.you },
    blue: Pose { x: start.her },
  }
}

// The same tune with these notes played, all of which have ended by `now`, unless no duet could
// have played them so. `footholds` has one for each of them.
pub fn Performance.resumed(
  take self,
  calls: [Span],
  answers: [Span],
  take footholds: Map<(Piper, Int), F64>,
  now: Int,
) -> Performance? {
  @duet = try duet.resumed(@duet.tune, calls, answers, now)
  @footholds = footholds
  self
}

// The same pipers, standing `gap` apart, with the same tune still to play.
pub fn Performance.from_the_top(take self, gap: F64) -> Performance {
  @duet = Duet(@duet.tune)
  @footholds = Map()
  @walk.stand_apart(gap)
  pose.put_bodies_on(@walk, edit @pink, edit @blue)
  self
}

pub fn Performance.sign(edit self, words: Str) {
  // Signing changes the words and nothing else, so it plays no note and moves no ink.
  claim identical(self, Performance { ..old self, signature: @signature }) and @signature == words

  @signature = words
}

pub fn Performance.pose(self, piper: Piper) -> Pose {
  if piper == :pink { @pink } else { @blue }
}

pub fn Performance.stood_at(self, piper: Piper, round: Int) -> F64 {
  @walk.width * @foothold(piper, round)
}

pub fn Performance.foothold(self, piper: Piper, round: Int) -> F64 {
  @footholds.get((piper, round)) else panic("that note hasn't been played")
}

// Whether the tune is over, and the last of its ink has settled.
pub fn Performance.is_dry(self) -> Bool {
  last = @duet.answers.last() else return false
  @duet.is_finished() and drift.has_landed(last.end, @duet.now - drift.spreading_time)
}

// A finished performance as it will be once the pipers have strolled to the middle, where they hide
// no terrace.
pub fn Performance.come_to_rest(take self) -> Performance {
  require @duet.is_finished()

  for _ in 0..longest_stroll / 100 { @advance(100, :stand_still) }
  self
}

pub fn Performance.fit_to(edit self, width: F64) {
  // A new size of window changes neither the music nor whether you're leaning in.
  claim identical(@duet, old @duet) and @walk.stance == old @walk.stance
  claim @signature == old @signature

  @walk.fit_to(width)
  pose.put_bodies_on(@walk, edit @pink, edit @blue)
}

pub fn Performance.advance(edit self, elapsed: Tick, aim: Aim) {
  // However long you pause, it's the same tune, and no note of it is taken back.
  claim identical(@duet.tune, old @duet.tune) and @duet.now == old @duet.now + elapsed
  claim old @duet.notes_played() <= @duet.notes_played() <= old @duet.notes_played() + 1

  // Your words stay as you left them.
  claim @signature == old @signature

  // A note that has ended keeps its times, and where it was played.
  claim old @duet.notes_ended() <= @duet.notes_ended()
  claim every round in 0..(old @duet.notes_ended() + 1) / 2 {
    is_kept(old self, self, :pink, round)
  }

  claim every round in 0..old @duet.notes_ended() / 2 { is_kept(old self, self, :blue, round) }

  // The duet goes by where you stand, so your note takes a step that the player asked for.
  spec is_your_turn = not old @duet.phase.is_answer_owed and old @duet.calls.size < tune.round_count
  claim (@duet.calls.size > old @duet.calls.size) == (@walk.stance == :near and is_your_turn)
  claim if @duet.calls.size > old @duet.calls.size and old @walk.stance != :near {
    @walk.you > old @walk.you and aim is not :stand_still | :sway_back | :walk_off
  }

  // Your note ends if you're far from her, and lingers if you've swayed only a little way back. The
  // gap is written out, as in walk.stet's claims, so that it doesn't follow `away_gap`.
  claim if @walk.gap() >= 370.0 { not @duet.phase.pink_sounds }
  claim if old @duet.phase == :calling and @walk.stance == :between and @duet.air > 0 {
    @duet.phase == :sharing
  }

  seconds = F64(elapsed) / 1000.0
  heading = if @duet.is_finished() { Aim.stroll_home } else { aim }
  @walk.advance(seconds, heading, is_shoulder_to_shoulder(@duet))
  @duet.advance(elapsed, @walk.stance)
  pose.move_bodies(@walk, @duet, seconds, edit @pink, edit @blue)
  for piper in Piper.all {
    if @duet.sounding(piper) is none { continue }
    @footholds[(piper, @duet.breaths(piper).size - 1)] = @pose(piper).x / @walk.width
  }
}

spec fn is_kept(before: Performance, after: Performance, piper: Piper, round: Int) -> Bool {
  after.duet.breaths(piper)[round] == before.duet.breaths(piper)[round]
    and identical(after.footholds.get((piper, round)), before.footholds.get((piper, round)))
}
