// `sounds` is how the listening guide describes it.
pub table Voice | label: Str  | sounds: Str {
  pan           | "Steel pan" | "a ringing steel pan"
  flute         | "Flute"     | "a soft, held flute"
  marimba       | "Marimba"   | "a short, wooden marimba"
  reed          | "Reed"      | "a buzzing reed"
}

pub table Side | label: Str {
  left         | "Left ear"
  both         | "Both ears"
  right        | "Right ear"
}

pub data Track { key id: Int, voice: Voice, side: Side = :both, is_muted: Bool = false }
