// A pitch is a whole number of cents, where 100 make a semitone and middle C is 6000.

pub type Cents = Int where 0 <= it <= 12_000

// Where a passage is played, and how many cents that is above where its scale puts it.
pub table Octave | label: Str | shift: Int {
  lower          | "Lower"    | -1200
  usual          | "Usual"    | 0
  higher         | "Higher"   | 1200
}

const note_names: List<Text> = ["C", "C♯", "D", "D♯", "E", "F", "F♯", "G", "G♯", "A", "A♯", "B"]

pub fn hertz(pitch: Cents) -> F64 { 440.0 * (F64(pitch - 6900) / 1200.0).exp2() }

// The nearest key of a piano, and any cents that are left over, as in "A4" or "C5 +20¢".
pub fn name(pitch: Cents) -> Text {
  key = (pitch + 50) / 100
  note = "{note_names[key % 12]}{key / 12 - 1}"
  match pitch - key * 100 {
    0 => note
    over if over > 0 => "{note} +{over}¢"
    under => "{note} {under}¢"
  }
}

expect hertz(6900) == 440.0 and hertz(8100) == 880.0
expect [name(6000), name(6120), name(7160)] == ["C4", "C♯4 +20¢", "C5 -40¢"]

test "every higher pitch has a higher frequency" {
  for pitch in 0..12_000 { expect hertz(pitch) < hertz(pitch + 1) }
}
