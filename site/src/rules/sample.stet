// The piece that a first visit opens with. The island and its figures are made up. It has one flat
// stretch and one clash between tracks on purpose, so that the checks have something to show.
import ./clip { Clip, Pace }
import ./passage { Content, Narration, Reference, narration_track }
import ./paste
import ./piece { Piece }
import ./scale { Scale }
import ./track { Track }

const stay_over = """
  Stay-over visitors,Jan,Feb,Mar,Apr,May,Jun,Jul,Aug,Sep,Oct,Nov,Dec
  2019,52400,58900,66300,51700,38200,37100,48600,39800,21900,27400,38700,57300
  2020,55100,62400,29800,0,0,0,4300,8900,3900,8100,13200,21400
  2021,16800,21700,29500,24300,19600,28400,38900,30100,,,21300,43800
  2022,39200,48800,57600,49100,35400,34900,47200,37600,20800,26900,39900,58800
  2023,57900,64200,73500,58400,42700,41300,53800,43100,24600,30900,43600,65400
  """

const cruise = """
  Cruise passengers,Jan,Feb,Mar,Apr,May,Jun,Jul,Aug,Sep,Oct,Nov,Dec
  2019,96200,88500,91800,54600,17300,11900,12700,11800,6200,30400,71900,98700
  2020,99300,93100,38600,0,0,0,0,0,0,0,0,0
  2021,0,0,0,0,0,0,4100,8800,,,24700,46200
  2022,41800,47900,59300,36100,12400,8300,8900,8200,4400,22700,58600,83900
  2023,94800,87300,90600,56900,19800,12600,13500,12400,7100,33800,76400,97900
  """

const yachts = """
  Yacht arrivals,Jan,Feb,Mar,Apr,May,Jun,Jul,Aug,Sep,Oct,Nov,Dec
  2022,3100,3400,3900,3600,1900,900,700,400,200,500,1700,3300
  2023,3500,3800,4600,5200,2300,1100,800,450,240,620,2100,3900
  """

const stay_over_id = 1
const cruise_id = 2
const yachts_id = 3

pub fn piece() -> Piece {
  var made = Piece {
    ..Piece(),
    title: "Five years on Saint Odile",
    scales: [Scale { id: 1, name: "Visitors", tuning: :semitones, range: :from_zero }],
    tracks: [Track { id: 1, voice: :pan }, Track { id: 2, voice: :flute }],
    matters_from: 25,
  }

  for text in [stay_over, cruise, yachts] {
    pasted = paste.read(text) catch _ { panic("the sample can be read") }
    var series = pasted[0].series(made.series.size + 1)
    series.source = "Made-up figures for an imaginary island"
    made.series.push(series)
  }

  made.series[0].remarks[2020 * 12 + 3] = "The borders close"
  made.series[0].remarks[2021 * 12 + 8] = "A hurricane stops the count"
  made.series[0].remarks[2023 * 12 + 2] = "A record month"
  made.series[1].remarks[2020 * 12 + 3] = "The port closes to ships"
  lay_out(edit made)
  made
}

fn lay_out(edit made: Piece) {
  say(
    edit made,
    "The higher the note, the more visitors. None, fifty thousand, a hundred thousand.",
  )
  append(edit made, 1, :reference(Reference {
    scale: 1,
    figures: [0, 50_000, 100_000],
    pace: 1100,
  }))

  say(edit made, "Five years of stay-over visitors. Listen for 2020.")
  append(edit made, 1, years(stay_over_id, 2019, 2023, 240))
  say(edit made, "Now 2023 again, with cruise ships on the flute.")
  duet = made.timeline.length()
  append(edit made, 1, years(stay_over_id, 2023, 2023, 480))
  _ = made.timeline.add(2, duet, years(cruise_id, 2023, 2023, 480))
  say(edit made, "And last, two seasons of yachts.")
  append(edit made, 2, years(yachts_id, 2022, 2023, 240))
}

fn years(series: Int, first: Int, last: Int, pace: Pace) -> Content {
  :clip(Clip { series, scale: 1, first: first * 12, last: last * 12 + 11, pace })
}

fn say(edit made: Piece, script: Str) {
  length = Narration { script, length: passage.shortest_gap }.time_needed() + 500
  append(edit made, narration_track, :narration(Narration { script, length }))
}

fn append(edit made: Piece, track: Int, content: Content) {
  _ = made.timeline.add(track, made.timeline.length(), content)
}
