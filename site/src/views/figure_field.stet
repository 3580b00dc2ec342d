import widgets/toasts
import ../rules/figure { Figure }

// A field that reads a number as the pasted figures are read. Anything else is turned down.
pub view FigureField(number: Figure, on.set: Figure, ...input) {
  fn enter(text: Str) {
    typed = figure.read(text) else return toasts.show("“{text}” isn't a number.", kind: :warning)
    on.set(typed)
  }

  <input
    inputmode="decimal"
    autocomplete="off"
    value={figure.write(number)}
    on.change={enter(value)}
    ...
  />
}
