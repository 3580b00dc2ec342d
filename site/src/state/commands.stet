// What the toolbar does, at the playhead or to the chosen passage.
import ../rules/edits
import ../rules/passage { Narration, narration_track }
import ./player
import ./studio

// Where a split would fall, as a clip's id and the number of months before the cut. It's before the
// month that the playhead is in, in the chosen clip if that can be cut there, or else the top one
// that can.
pub live split_point: (Int, Int)? = {
  under = studio.piece.timeline.passages.filter(it => it.start <= player.playhead < it.end())
  under
    .sorted_by(it => (it.id != studio.selected?.id, it.track))
    .filter_map(it => {
      :clip(clip) = it.content else return none
      months = (player.playhead - it.start) / clip.pace
      if months > 0 { some((it.id, months)) } else { none }
    })
    .first()
}

// An insertion goes before the month that's lit, as a split does.
live insertion_time = player.lit_start else player.playhead

pub fn split() {
  (id, months) = @split_point else return
  studio.add_passage(piece => piece.timeline.split(id, months))
}

pub fn add_narration() {
  player.pause()
  time = @insertion_time
  studio.add_passage(piece => piece.timeline.insert_narration(time, Narration {
    script: "",
    length: 3000,
  }))

  Window.focus("script")
}

// The notes are for the scale and the track of the chosen passage, or else of the next to play.
pub fn add_reference() {
  player.pause()
  time = @insertion_time
  tonal = studio.piece.timeline.in_order().filter(it => it.track != narration_track)
  model = tonal.min_by(it => (it.id != studio.selected?.id, it.end() <= time)) else return
  scale = model.content.scale() else panic("only narration has no scale")
  studio.add_passage(piece => edits.insert_reference(edit piece, scale, model.track, time))
}

pub fn remove_selected() {
  id = studio.selected?.id else return
  studio.change(piece => piece.timeline.remove(id))
}

pub fn duplicate_selected() {
  id = studio.selected?.id else return
  studio.add_passage(piece => piece.timeline.duplicate(id))
}
