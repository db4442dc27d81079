// The rules of the duet: who plays which note and when, how your air comes and goes, and which
// moments count as shared. Times are milliseconds on the duet's own clock. Where a claim writes a
// number out, it's so that a slip in one of the constants fails a proof.
import ./siku { Piper, Pitch, owner }
import ./tune { Tune, round_count }

// Air is measured by how long it lets you blow.
pub const full_air = 4000
const refill_rate = 2

// She goes on resting against you at least until you have this much air again.
const recovered_air = 3000

// Your note rings on into hers for no longer than this.
pub const longest_overlap = 700

// Two notes that only brush against each other haven't shared a moment.
pub const shortest_overlap = 80

const shortest_answer = 600
const longest_answer = 2600

pub type Air = Int where 0 <= it <= full_air
pub type Tick = Int where 1 <= it <= 100

// Where you stand. Your note starts when you're near her, and hers starts when you no longer are.
// Yours lingers into hers for as long as you're in between.
pub type Stance = near | between | away

pub type Breath { pub readonly pitch: Pitch, pub readonly start: Int, pub readonly end: Int }
  claim 0 <= @start <= @end

pub fn Breath.length(self) -> Int { @end - @start }

// A stretch of time in which both pipers sounded. Only this file can make one, and nothing can be
// printed in both inks without one.
pub type Overlap { pub readonly round: Int, pub readonly start: Int, pub readonly end: Int }
  claim @end - @start >= shortest_overlap

pub fn Overlap.length(self) -> Int { @end - @start }

pub table Phase | pink_sounds: Bool | blue_sounds: Bool | is_answer_owed: Bool {
  waiting       | false             | false             | false
  calling       | true              | false             | true
  resting       | false             | false             | true
  sharing       | true              | true              | false
  answering     | false             | true              | false
}

// `calls` are your notes so far and `answers` are hers. A note that still sounds ends at `now`.
pub type Duet {
  pub readonly tune: Tune,
  pub readonly now: Int = 0,
  pub readonly phase: Phase = :waiting,
  pub readonly air: Air = full_air,
  pub readonly calls: List<Breath> = [],
  pub readonly answers: List<Breath> = [],
}
  // The pipers take turns, and what they've played is the start of the tune, note for note.
  claim @calls.size == @answers.size + (if @phase.is_answer_owed { 1 } else { 0 })
  claim @calls.size <= round_count
  claim every i in 0..@calls.size { @calls[i].pitch == @tune.rounds[i].call }
  claim every i in 0..@answers.size { @answers[i].pitch == @tune.rounds[i].answer }
  // Nobody blows without air.
  claim if @air == 0 { @phase == :resting }
  claim if @phase != :waiting { @calls.size > 0 }
  claim @now >= 0
  claim every breath in @calls { breath.end <= @now }
  claim every breath in @answers { breath.end <= @now }
  claim every i in 0..@answers.size { @calls[i].start <= @answers[i].start }
  claim if @phase.pink_sounds { @calls[@calls.size - 1].end == @now }
  claim if @phase.blue_sounds { @answers[@answers.size - 1].end == @now }
  // A round is over before the next begins, so the only notes that ever sound together are those
  // of one round, and `overlap` misses no shared moment.
  claim every i in 0..@answers.size { @calls[i].end <= @answers[i].end }
  claim every i in 1..@calls.size { @answers[i - 1].end <= @calls[i].start }

pub fn Duet.new(take tune: Tune) -> Duet { Duet { tune } }

// When a note started and ended.
pub type Span = (Int, Int)

// Takes up a duet whose notes have all ended by `now`, unless no duet could have played them so.
// If she still owes you an answer, she's resting with you.
pub fn resumed(take tune: Tune, calls: [Span], answers: [Span], now: Int) -> Duet? {
  claim if result is some(duet) {
    identical(duet.tune, old tune)
      and has_spans(duet.calls, calls)
      and has_spans(duet.answers, answers)
  }

  if not could_be_played(calls, answers, now) { return none }
  yours = List.filled_by(calls.size, i => {
    Breath { pitch: tune.rounds[i].call, start: calls[i].0, end: calls[i].1 }
  })

  hers = List.filled_by(answers.size, i => {
    Breath { pitch: tune.rounds[i].answer, start: answers[i].0, end: answers[i].1 }
  })

  phase = if calls.size > answers.size { Phase.resting } else { :waiting }
  Duet { tune, now, phase, calls: yours, answers: hers }
}

fn could_be_played(calls: [Span], answers: [Span], now: Int) -> Bool {
  if now < 0 or not (answers.size <= calls.size <= min(answers.size + 1, round_count)) {
    return false
  }

  for i, (start, end) in calls {
    if not (0 <= start <= end <= now) or (i > 0 and start < answers[i - 1].1) { return false }
  }

  for i, (start, end) in answers {
    if not (calls[i].0 <= start <= end <= now) or end < calls[i].1 { return false }
  }

  true
}

spec fn has_spans(breaths: [Breath], spans: [Span]) -> Bool {
  breaths.size == spans.size and every i in 0..spans.size {
    breaths[i].start == spans[i].0 and breaths[i].end == spans[i].1
  }
}

// A duet can be taken up wherever it was left.
pub proof fn every_duet_resumes(duet: Duet, calls: [Span], answers: [Span], now: Int) {
  claim if has_spans(duet.calls, calls) and has_spans(duet.answers, answers) and now >= duet.now {
    resumed(duet.tune, calls, answers, now) is not none
  }
}

pub fn Duet.breaths(self, piper: Piper) -> [Breath] {
  if piper == :pink { @calls } else { @answers }
}

// How many of the tune's notes have been played.
pub fn Duet.notes_played(self) -> Int { @calls.size + @answers.size }

// Notes end in the order that they began, so these are the first of the tune.
pub fn Duet.notes_ended(self) -> Int {
  claim (result + 1) / 2 == @calls.size - (if @sounding(:pink) is none { 0 } else { 1 })
  claim result / 2 == @answers.size - (if @sounding(:blue) is none { 0 } else { 1 })

  @notes_played() - [@phase.pink_sounds, @phase.blue_sounds].count(sounds => sounds)
}

pub fn Duet.is_finished(self) -> Bool { @answers.size == round_count and @phase == :waiting }

// The note that this piper is playing now.
pub fn Duet.sounding(self, piper: Piper) -> Pitch? {
  claim if result is some(pitch) { owner(pitch) == piper }
  claim if @air == 0 or @phase == :resting { result is none }
  spec sounds = if piper == :pink { @phase.pink_sounds } else { @phase.blue_sounds }
  claim result == (if sounds { @breaths(piper).last()?.pitch } else { none })

  match piper {
    :pink if @phase.pink_sounds => @calls[@calls.size - 1].pitch
    :blue if @phase.blue_sounds => @answers[@answers.size - 1].pitch
    else => none
  }
}

// The moment that the pipers shared in this round, if they shared one.
pub fn Duet.overlap(self, round: Int) -> Overlap? {
  require 0 <= round < @answers.size
  spec yours = @calls[round]
  spec hers = @answers[round]
  spec first = max(yours.start, hers.start)
  spec last = min(yours.end, hers.end)
  claim (result is not none) == (last - first >= 80)
  claim if result is some(it) { it.round == round and it.start == first and it.end == last }

  start = @answers[round].start
  end = min(@calls[round].end, @answers[round].end)
  if end - start < shortest_overlap { return none }
  Overlap { round, start, end }
}

pub fn Duet.overlaps(self) -> List<Overlap> {
  // Each one that's listed is real, none is left out, and no round is listed twice.
  claim every it in result { 0 <= it.round < @answers.size and @overlap(it.round) == it }
  claim every round in 0..@answers.size {
    if @overlap(round) is some(shared) { result.has(shared) }
  }

  claim every i in 1..result.size { result[i - 1].round < result[i].round }

  var found = List<Overlap>()
  for round in 0..@answers.size {
    if @overlap(round) is some(shared) { found.push(shared) }
  }

  found
}

// Lets a little time pass, and then has the pipers respond to where you stand.
pub fn Duet.advance(edit self, elapsed: Tick, stance: Stance) {
  claim identical(@tune, old @tune) and @now == old @now + elapsed

  // You play your next note just when you lean in on your turn.
  spec calls_now =
    stance == :near and not old @phase.is_answer_owed and old @calls.size < round_count
  claim @calls.size == old @calls.size + (if calls_now { 1 } else { 0 })

  // She answers as soon as you sway back, unless you're out of breath, and never otherwise.
  spec is_her_cue = stance != :near and old @phase.is_answer_owed
  claim @answers.size == old @answers.size + (if is_her_cue and @phase != :resting { 1 } else { 0 })
  claim (@phase == :resting)
    == (@air == 0 or (old @phase == :resting and (stance == :near or @air < recovered_air)))

  // Your air runs down as you blow, and comes back twice as fast, up to four seconds' worth.
  spec air_change = if old @phase == :calling { -elapsed } else { 2 * elapsed }
  claim @air == max(0, min(old @air + air_change, 4000))

  // A note is recorded as lasting for just as long as it sounded.
  claim is_continued(old @calls, @calls, if old @phase.pink_sounds { elapsed } else { 0 })
  claim is_continued(old @answers, @answers, if old @phase.blue_sounds { elapsed } else { 0 })
  claim if calls_now { @calls[old @calls.size].start == @now and @phase == :calling }
  claim if @answers.size > old @answers.size {
    @answers[old @answers.size].start == @now and @phase.blue_sounds
  }

  // Your note ends when you stand away or run out of air. Short of that it lingers into hers, until
  // they've shared 700 ms.
  spec her_time = ((old @answers).last()?.length() else 0) + elapsed
  claim if old @phase == :calling {
    @phase.pink_sounds == (stance != :away and @air > 0)
  } else if old @phase == :sharing and not calls_now {
    @phase.pink_sounds == (stance != :away and her_time < 700)
  } else {
    @phase.pink_sounds == calls_now
  }

  // Whatever came before, you're silent when you stand away, and you never drown her out.
  claim if stance == :away { @sounding(:pink) is none }
  claim if @phase == :sharing { @answers[@answers.size - 1].length() < 700 }

  // In every round, a gentle sway has you both playing.
  claim if old @phase == :calling and stance == :between and old @air > elapsed {
    @sounding(:pink) is not none and @sounding(:blue) is not none
  }

  // She holds her note at your pace, and only ends it early to give way to your next.
  claim if old @phase.blue_sounds {
    @phase.blue_sounds == (not calls_now and not is_held_enough(her_time, @calls))
  } else {
    @phase.blue_sounds == (@answers.size > old @answers.size)
  }

  // However you've played, she doesn't drone on.
  claim if @phase.blue_sounds { @answers[@answers.size - 1].length() < 2600 }

  @pass_time(elapsed)
  if @phase.is_answer_owed {
    if stance != :near and (@phase == :calling or @air >= recovered_air) { @answer(stance) }
  } else if stance == :near and @calls.size < round_count {
    @call()
  } else {
    @let_notes_end(stance)
  }
}

// Whether the earlier notes are all as they were, except that the last is longer by `added`.
spec fn is_continued(before: [Breath], after: [Breath], added: Int) -> Bool {
  before.size <= after.size and every i in 0..before.size {
    after[i].start == before[i].start
      and after[i].end == before[i].end + (if i == before.size - 1 { added } else { 0 })
  }
}

// Her answer is half as long again as your note, to the millisecond below, but lasts from 0.6 to
// 2.6 seconds. The tune's last note always gets the longest.
spec fn is_held_enough(held: Int, calls: [Breath]) -> Bool {
  yours = calls.last()?.length() else 0
  held >= 2600 or (calls.size < round_count and held >= 600 and held >= yours + yours / 2)
}

fn Duet.pass_time(edit self, elapsed: Tick) {
  @now += elapsed
  if @phase.pink_sounds { @calls[@calls.size - 1].end = @now }
  if @phase.blue_sounds { @answers[@answers.size - 1].end = @now }
  if @phase == :calling {
    @air = max(@air - elapsed, 0)
    if @air == 0 { @phase = :resting }
  } else {
    @air = min(@air + refill_rate * elapsed, full_air)
  }
}

// If she's still playing, she gives way to you.
fn Duet.call(edit self) {
  proved require not @phase.is_answer_owed and @calls.size < round_count

  @calls.push(Breath { pitch: @tune.rounds[@calls.size].call, start: @now, end: @now })
  @phase = :calling
}

fn Duet.answer(edit self, stance: Stance) {
  proved require @phase.is_answer_owed and @air > 0

  @answers.push(Breath { pitch: @tune.rounds[@answers.size].answer, start: @now, end: @now })
  @phase = if @phase == :calling and stance == :between { :sharing } else { :answering }
}

fn Duet.let_notes_end(edit self, stance: Stance) {
  if not @phase.blue_sounds { return }
  round = @answers.size - 1
  held = @answers[round].length()
  if held >= answer_length(round, @calls[round].length()) {
    @phase = :waiting
  } else if stance == :away or held >= longest_overlap {
    @phase = :answering
  }
}

// She takes her pace from your note, and holds hers a little longer to carry you to your next.
fn answer_length(round: Int, call_length: Int) -> Int {
  if round == round_count - 1 { return longest_answer }
  (call_length * 3 / 2).clamp(shortest_answer, longest_answer)
}

// Slowing down never hurries her, and a whole answer gives you time to get your breath back.
pub proof fn she_gives_you_time(round: Int, shorter: Air, longer: Air) {
  claim if shorter <= longer {
    answer_length(round, shorter) <= answer_length(round, longer)
  }

  claim refill_rate * answer_length(round, longer) >= longer
}
