import ./clip { Clip, Pace }

const january = 2024 * 12

fn year_of(pace: Pace) -> Content {
  :clip(Clip { series: 1, scale: 1, first: january, last: january + 11, pace })
}

fn gap(length: passage.GapLength) -> Narration { Narration { script: "", length } }

// Each passage's track, start and end.
fn layout(timeline: Timeline) -> List<(Int, Int, Int)> {
  timeline.in_order().map(passage => (passage.track, Int(passage.start), passage.end()))
}

test "a stretched clip pushes the next one on its track, and no other" {
  var timeline = Timeline.of([])
  first = timeline.add(1, 0, year_of(100))
  _ = timeline.add(1, 1500, year_of(100))
  _ = timeline.add(2, 1500, year_of(100))
  timeline.set_content(first, year_of(200))
  expect layout(timeline) == [(1, 0, 2400), (2, 1500, 2700), (1, 2400, 3600)]
}

test "a clip that's dropped into another goes after it" {
  var timeline = Timeline.of([])
  _ = timeline.add(1, 0, year_of(100))
  _ = timeline.add(1, 600, year_of(200))
  expect layout(timeline) == [(1, 0, 1200), (1, 1200, 3600)]
}

test "narration cuts every track between months, and keeps them in step" {
  var timeline = Timeline.of([])
  _ = timeline.add(1, 0, year_of(100))
  _ = timeline.add(2, 0, year_of(200))
  id = timeline.insert_narration(250, gap(1000))
  expect layout(timeline)
    == [(1, 0, 300), (2, 0, 400), (0, 400, 1400), (1, 1400, 2300), (2, 1500, 3500)]

  timeline.set_content(id, :narration(gap(500)))
  expect layout(timeline)
    == [(1, 0, 300), (2, 0, 400), (0, 400, 900), (1, 900, 1800), (2, 1000, 3000)]
}

test "deleting narration closes its gap, and deleting a clip moves nothing" {
  var timeline = Timeline.of([])
  first = timeline.add(1, 0, year_of(100))
  spoken = timeline.insert_narration(300, gap(1000))
  timeline.remove(spoken)
  expect layout(timeline) == [(1, 0, 300), (1, 300, 1200)]
  timeline.remove(first)
  expect layout(timeline) == [(1, 300, 1200)]
}

type Moment = Int where 0 <= it <= 4000

// The months that a track plays, in the order that they're heard.
fn months_heard(timeline: Timeline, track: Int) -> List<Int> {
  var months = List<Int>()
  for passage in timeline.in_order() {
    if passage.track == track and passage.content is :clip(clip) {
      for month in clip.first..=clip.last { months.push(month) }
    }
  }

  months
}

test "shortening narration doesn't pull later months ahead of those that play under it" {
  var timeline = Timeline.of([])
  spoken = timeline.add(0, 0, :narration(gap(5000)))
  _ = timeline.split(timeline.add(1, 4400, year_of(100)), 6)
  timeline.set_content(spoken, :narration(gap(1000)))
  expect months_heard(timeline, 1) == List.filled_by(12, at => january + at)
  expect layout(timeline) == [(0, 0, 1000), (1, 4400, 5000), (1, 5000, 5600)]
}

test "gaps never lose, repeat or reorder a month, and are always silent" (
  offset: Moment,
  paces: (Pace, Pace),
  times: List<Moment>,
) {
  var timeline = Timeline.of([])
  _ = timeline.add(1, 0, year_of(paces.0))
  _ = timeline.add(2, offset, year_of(paces.1))
  for time in times { _ = timeline.insert_narration(time, gap(700)) }

  expect months_heard(timeline, each(1, 2)) == List.filled_by(12, at => january + at)
  for spoken in timeline.passages.filter(passage => passage.track == 0) {
    expect timeline.passages.count(other => other.overlaps(spoken)) == 1
  }
}
