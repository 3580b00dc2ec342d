// Where the passages lie. A passage that's in another's way is pushed later, and is never covered.
import ./clip { Played }
import ./passage { Content, Narration, Passage }
import ./pitch { Octave }

part proofs/timeline

pub type Timeline { pub readonly passages: List<Passage> }
  // A track plays one passage at a time, so no month can be hidden under another. Each track's
  // passages are listed in the order that they're heard.
  claim every later in 0..@passages.size {
    every earlier in 0..later {
      @passages[earlier].track != @passages[later].track
        or @passages[earlier].end() <= @passages[later].start
    }
  }
  // An edit finds its passage by id, so it would lose one that shared its id with another.
  claim @passages.all_distinct(passage => passage.id)

pub spec fn months_in(passages: [Passage], track: Int) -> [Played] {
  passages.flat_map(passage => if passage.track == track { passage.content.months() } else { [] })
}

// Whether each track plays just the months that it did, as often and in the same order.
pub spec fn Timeline.has_months_of(self, earlier: Timeline) -> Bool {
  every track: Int {
    months_in(@passages, track) == months_in(earlier.passages, track)
  }
}

// Whether the passage is there, whole and on its track, though it may have been pushed later.
pub spec fn Timeline.keeps(self, passage: Passage) -> Bool {
  any kept in @passages {
    kept == Passage { ..passage, start: kept.start } and kept.start >= passage.start
  }
}

// Whether the passage with one id ends before the passage with another starts.
pub spec fn Timeline.plays_before(self, first: Int, second: Int) -> Bool {
  every one in @passages {
    every other in @passages {
      if one.id == first and other.id == second { one.end() <= other.start }
    }
  }
}

// Whether nothing on any track sounds in this stretch of time.
pub spec fn Timeline.is_free(self, from: Int, until: Int) -> Bool {
  every passage in @passages { passage.end() <= from or until <= passage.start }
}

spec fn are_apart(passages: [Passage]) -> Bool {
  every one in passages {
    every other in passages {
      one.id == other.id or one.track != other.track or not one.overlaps(other)
    }
  }
}

spec fn clips_on(passages: [Passage], track: Int) -> [Passage] {
  passages.filter(passage => passage.track == track and passage.content is :clip(_))
}

spec fn are_in_order(passages: [Passage]) -> Bool {
  every at in 1..passages.size { passages[at - 1].start < passages[at].start }
}

// Of two passages that start together on one track, the one that's first in the list stays.
pub fn Timeline.of(passages: [Passage]) -> Timeline {
  proved require passages.all_distinct(passage => passage.id)

  // Every passage is kept, and there are no others.
  claim result.passages.size == passages.size
  claim every passage in passages { result.keeps(passage) }
  claim every kept in result.passages {
    any passage in passages { passage.id == kept.id }
  }

  // Each track plays them in the order of their starts.
  claim every i, one in passages {
    every j, other in passages {
      if one.track == other.track
          and (one.start < other.start or (one.start == other.start and i < j)) {
        result.plays_before(one.id, other.id)
      }
    }
  }

  // A passage is only pushed as far as the end of another on its track.
  claim every kept in result.passages {
    passages.has(kept)
      or any other in result.passages { other.track == kept.track and other.end() == kept.start }
  }

  // If none is in another's way, as in a timeline that was saved, none moves.
  claim if are_apart(passages) {
    every passage in passages { result.passages.has(passage) }
  }

  claim every track: Int {
    if are_in_order(clips_on(passages, track)) {
      months_in(result.passages, track) == months_in(passages, track)
    }
  }

  spec sorted = passages.sorted_by(passage => passage.start)
  prove sorted.all_distinct(passage => passage.id)
  prove if are_apart(passages) { are_apart(sorted) }
  prove if are_apart(passages) {
    every at in 0..sorted.size { is_clear_up_to(sorted, at) }
  }

  prove every track: Int {
    if are_in_order(clips_on(passages, track)) {
      months_in(sorted, track) == months_in(passages, track)
    }
  } by {
    sorting_keeps_months(sorted, passages, track)
  }

  prove every passage in passages { sorted.has(passage) }
  Timeline { passages: pushed_apart(passages.sorted_by(passage => passage.start)) }
}

// Whether nothing overlaps on this passage's track, as far as this passage.
spec fn is_clear_up_to(passages: [Passage], at: Int) -> Bool {
  require 0 <= at < passages.size

  every later in 0..=at {
    every earlier in 0..later {
      if passages[earlier].track == passages[at].track
          and passages[later].track == passages[at].track {
        passages[earlier].end() <= passages[later].start
      }
    }
  }
}

fn pushed_apart(passages: [Passage]) -> List<Passage> {
  // Nothing is dropped, shortened or moved earlier.
  claim result.size == passages.size
  claim every at, passage in passages {
    result[at] == Passage { ..passage, start: result[at].start }
      and result[at].start >= passage.start
  }

  claim every later in 0..result.size {
    every earlier in 0..later {
      result[earlier].track != result[later].track or result[earlier].end() <= result[later].start
    }
  }

  claim every at, passage in passages {
    result[at].start == passage.start or any earlier in 0..at {
      result[earlier].track == passage.track and result[earlier].end() == result[at].start
    }
  }

  claim every at, passage in passages {
    if is_clear_up_to(passages, at) { result[at] == passage }
  }

  claim if every at in 0..passages.size { is_clear_up_to(passages, at) } { result == passages }
  claim every track: Int { months_in(result, track) == months_in(passages, track) }

  var placed = List<Passage>()
  for passage in passages {
    placed.push(Passage { ..passage, start: max(passage.start, free_from(placed, passage.track)) })
  }

  placed
}

// When the last of a track's passages ends.
pub fn free_from(passages: [Passage], track: Int) -> Int {
  claim every passage in passages { passage.track != track or passage.end() <= result }
  claim result == 0
    or any passage in passages { passage.track == track and passage.end() == result }

  var free = 0
  for passage in passages {
    if passage.track == track { free = max(free, passage.end()) }
  }

  free
}

pub Timeline is StandIn {
  fn stand_in(self) -> List<Passage> { @passages }

  fn from_stand_in(take passages: List<Passage>) -> Timeline? {
    var ids = Set<Int>()
    for passage in passages {
      if ids.has(passage.id) { return none }
      ids.add(passage.id)
    }

    Timeline.of(passages)
  }
}

pub fn Timeline.length(self) -> Int {
  claim every passage in @passages { passage.end() <= result }

  @passages.map(passage => passage.end()).max() else 0
}

pub fn Timeline.get(self, id: Int) -> Passage? {
  claim every passage in @passages {
    if passage.id == id { result == passage }
  }

  claim if result is some(found) { found.id == id and @passages.has(found) }

  @passages.first_where(passage => passage.id == id)
}

pub spec fn comes_first(one: Passage, other: Passage) -> Bool {
  one.start < other.start or (one.start == other.start and one.track < other.track)
}

pub fn Timeline.in_order(self) -> List<Passage> {
  claim every passage in @passages { result.has(passage) }
  claim every passage in result { @passages.has(passage) }
  claim every later in 0..result.size {
    every earlier in 0..later { not comes_first(result[later], result[earlier]) }
  }

  @passages.sorted_by(passage => (passage.start, passage.track))
}

fn Timeline.next_id(self) -> Int { (@passages.map(passage => passage.id).max() else 0) + 1 }

// Returns the new passage's id.
pub fn Timeline.add(edit self, track: Int, start: Size, content: Content) -> Int {
  claim @keeps(Passage { id: result, track, start, content })
  claim every other in old @passages { other.id != result and @keeps(other) }
  claim if content is not :clip(_) { @has_months_of(old self) }

  // Where there's room for it, nothing moves.
  claim if old @is_free(start, start + content.length()) {
    @passages.has(Passage { id: result, track, start, content })
      and every other in @passages { other.id == result or (old @passages).has(other) }
  }

  id = @next_id()
  @put(Passage { id, track, start, content })
  id
}

// Replaces the passage that has the same id.
pub fn Timeline.put(edit self, passage: Passage) {
  claim @keeps(passage)
  claim every other in old @passages { other.id == passage.id or @keeps(other) }
  claim every kept in @passages {
    kept.id == passage.id or any other in old @passages { other.id == kept.id }
  }

  // It may pass the others, but they don't pass each other.
  claim every one in old @passages {
    every other in old @passages {
      if one.id != passage.id
          and other.id != passage.id
          and one.track == other.track
          and one.start < other.start {
        @plays_before(one.id, other.id)
      }
    }
  }

  claim if passage.content is not :clip(_) and old @get(passage.id) is none {
    @has_months_of(old self)
  }

  claim if old @is_free(passage.start, passage.end()) {
    @passages.has(passage)
      and every other in @passages { other == passage or (old @passages).has(other) }
  }

  listed = [passage] + @passages.filter(other => other.id != passage.id)
  prove every track: Int {
    if passage.content is not :clip(_) and @get(passage.id) is none {
      clips_on(listed, track) == clips_on(@passages, track)
        and months_in(listed, track) == months_in(@passages, track)
    }
  }

  prove every track: Int { are_in_order(clips_on(@passages, track)) }
  self = Timeline.of(listed)
}

pub fn Timeline.retain(edit self, keep: fn(Passage) -> Bool) {
  self = Timeline.of(@passages.filter(keep))
}

// Narration and reference notes take what follows them along as they grow or shrink. The list isn't
// sorted again, or what's pulled back could pass a clip that plays under the gap.
pub fn Timeline.set_content(edit self, id: Int, content: Content) {
  // That passage gets the content. The others can only move, and none passes another on its track.
  claim @passages.size == old @passages.size
  claim every at, was in old @passages {
    @passages[at]
      == if was.id == id {
        Passage { ..was, content }
      } else {
        Passage { ..was, start: @passages[at].start }
      }
  }

  // A clip doesn't move the other tracks.
  claim if content is :clip(_) and old @get(id) is some(changed) {
    every at, was in old @passages { was.track == changed.track or @passages[at] == was }
  }

  // Nothing moves unless its length changes.
  claim if old @get(id) is some(changed) and content.length() == changed.content.length() {
    every at, was in old @passages { @passages[at].start == was.start }
  }

  // What follows narration or reference notes stays in step, unless something that plays under them
  // stops it from being pulled back.
  claim if content is not :clip(_) and old @get(id) is some(changed) {
    spec more = content.length() - changed.content.length()
    if more >= 0 or every was in old @passages { was.id == id or not was.overlaps(changed) } {
      every at, was in old @passages {
        @passages[at].start == was.start + if was.start >= changed.end() { more } else { 0 }
      }
    }
  }

  claim if old @get(id) is some(was) and content.months() == was.content.months() {
    @has_months_of(old self)
  }

  passage = @get(id) else return
  growth = if content is :clip(_) { 0 } else { content.length() - passage.content.length() }
  @passages = pushed_apart(@passages.map(other => {
    if other.id == id { return Passage { ..other, content } }
    if other.start >= passage.end() { moved(other, growth) } else { other }
  }))

  proof if content.months() == passage.content.months() {
    same_months(@passages, (old self).passages)
  }
}

pub fn Timeline.set_scale_octave(edit self, scale: Int, octave: Octave) {
  @passages = @passages.map(it => if it.content.scale() == scale {
    Passage { ..it, content: it.content.in_octave(octave) }
  } else {
    it
  })
}

fn moved(passage: Passage, by_ms: Int) -> Passage {
  Passage { ..passage, start: passage.start + by_ms }
}

// Cuts a clip after this many months, and returns the id of its second part.
pub fn Timeline.split(edit self, id: Int, months: Int) -> Int? {
  claim @has_months_of(old self)

  // The second part takes over just as the first ends, and nothing else changes.
  claim if old @get(id) is some(whole)
      and whole.content is :clip(clip)
      and clip.cut(months) is some((left, right)) {
    result is some(second)
      and @passages.size == old @passages.size + 1
      and @passages.has(Passage { ..whole, content: :clip(left) })
      and @passages.has(Passage {
        ..whole,
        id: second,
        start: whole.start + left.length(),
        content: :clip(right),
      })
  } else {
    result is none and identical(self, old self)
  }

  claim every other in old @passages { other.id == id or @passages.has(other) }

  at = try @passages.find_where(passage => passage.id == id)
  whole = copy @passages[at]
  :clip(clip) = whole.content else return none
  (left, right) = try clip.cut(months)
  second = @next_id()
  @passages[at].content = :clip(left)
  @passages.insert(at + 1, Passage {
    ..whole,
    id: second,
    start: whole.start + left.length(),
    content: :clip(right),
  })

  proof cutting_keeps_months((old self).passages, at, @passages)
  second
}

// Whether a clip plays no month that starts at this time or later.
spec fn ends_with_its_month(passage: Passage, time: Int) -> Bool {
  if passage.content is :clip(clip) { passage.end() - clip.pace < time } else { true }
}

// Makes a silence on every track, as soon after `time` as the months that are sounding have ended.
// Returns when the silence starts.
pub fn Timeline.open_gap(edit self, time: Size, length: Size) -> Size {
  claim @has_months_of(old self)
  claim @is_free(result, result + length)
  claim result == time
    or (result > time
      and any passage in @passages { passage.start < time and passage.end() == result })
  claim every passage in @passages {
    if passage.start < time { ends_with_its_month(passage, time) }
  }

  spec uncut = @passages
  for at, passage in copy @passages {
    invariant @has_months_of(old self)
    invariant every later in at..uncut.size { @passages.has(uncut[later]) }
    invariant every it in @passages {
      it.start >= time
        or ends_with_its_month(it, time)
        or any later in at..uncut.size { it == uncut[later] }
    }

    if passage.content is :clip(clip) {
      _ = @split(passage.id, (time - passage.start).ceil_div(clip.pace))
    }
  }

  ends = @passages.filter(passage => passage.start < time).map(passage => passage.end())
  start = max(time, ends.max() else 0)
  resumes =
    @passages.map(passage => passage.start).filter(begins => begins >= time).min() else start
  shift = length + max(0, start - resumes)
  spec cut = @passages
  @passages = @passages.map(other => if other.start >= time { moved(other, shift) } else { other })
  proof same_months(@passages, cut)

  start
}

// Narration and reference notes opened a gap, which closes as they go unless something else is in
// it.
pub fn Timeline.remove(edit self, id: Int) {
  // Only that passage goes. The rest can move, but don't pass each other.
  claim every kept in @passages {
    kept.id != id and any was in old @passages { kept == Passage { ..was, start: kept.start } }
  }

  claim every was in old @passages {
    was.id == id or any kept in @passages { kept.id == was.id }
  }

  claim every one in old @passages {
    every other in old @passages {
      if one.track == other.track and one.start < other.start { @plays_before(one.id, other.id) }
    }
  }

  gone = @get(id) else return
  rest = @passages.filter(other => other.id != id)
  closes = gone.content is not :clip(_) and rest.all(other => not other.overlaps(gone))
  shift = if closes { -gone.content.length() } else { 0 }
  self = Timeline.of(rest.map(other => if other.start >= gone.end() {
    moved(other, shift)
  } else {
    other
  }))
}

pub fn Timeline.insert_narration(edit self, time: Size, narration: Narration) -> Int {
  claim @has_months_of(old self)

  // The presenter has the air to themselves.
  claim @get(result) is some(spoken)
    and spoken.content == :narration(narration)
    and spoken.start >= time
    and every other in @passages { other.id == result or not other.overlaps(spoken) }

  start = @open_gap(time, narration.length)
  @add(passage.narration_track, start, :narration(narration))
}

// Puts a copy straight after the passage, and returns the copy's id.
pub fn Timeline.duplicate(edit self, id: Int) -> Int? {
  claim (result is none) == (old @get(id) is none)
  claim if result is some(made) and old @get(id) is some(original) {
    @get(made) is some(twin)
      and (twin.track, twin.content) == (original.track, original.content)
      and twin.start >= original.end()
  }

  // A copy of narration or of reference notes has the air to itself, and costs no track a month.
  claim if result is some(made) and @get(made) is some(twin) and twin.content is not :clip(_) {
    @has_months_of(old self)
      and every other in @passages { other.id == made or not other.overlaps(twin) }
  }

  original = try @get(id)
  Passage { track, content, .. } = original
  start = if content is :clip(_) {
    original.end()
  } else {
    @open_gap(original.end(), content.length())
  }

  @add(track, start, content)
}
