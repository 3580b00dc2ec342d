// Takes a pasted table, and shows how it was read before anything changes.
import fields
import icons { Icon }
import uploads
import extra/data_table
import widgets/dialog
import widgets/toasts
import ../rules/edits
import ../rules/figure { Points }
import ../rules/month
import ../rules/paste { Table }
import ../rules/paste/questions { Answers, Dashes, Questions }
import ../rules/piece { Piece }
import ../rules/series { Pasted }
import ../state/player
import ../state/studio

const example =
  "Month,Air arrivals,Sea arrivals\n2024-01,41200,8300\n2024-02,44950,0\n2024-03,,7100"

const largest_file = 1_000_000

type Layout = table(Table) | problem(Text)
type Reading = found(List<Pasted>) | problem(Text)

fn lay_out(text: Str) -> Layout {
  laid = Table.of(text) catch e { return :problem(e.reason) }
  :table(laid)
}

fn read(layout: Layout, answers: Answers) -> Reading {
  match layout {
    :table(laid) => :found(laid.series(answers) catch e { return :problem(e.reason) })
    :problem(reason) => :problem(reason)
  }
}

pub view PasteDialog(edit text: Text, on.close) {
  // These are for one table, so they're dropped whenever the text changes.
  var answers = Answers {}

  live layout = lay_out(@text)
  live reading = read(@layout, @answers)
  live found = if @reading is :found(series) { series } else { [] }
  live erased =
    @found.sum(pasted => studio.piece.series_updated_by(pasted)?.count_erased_by(pasted) else 0)

  action open(file: File) {
    restart if running

    if Files.size(file) <= largest_file and await Files.read_text(file) is some(contents) {
      @text = contents
      @answers = Answers {}
    } else {
      toasts.show(
        "That isn't a CSV file of under 1 MB. Try copying its cells instead.",
        kind: :warning,
      )
    }
  }

  fn accept(starts_over: Bool) {
    end = if starts_over { 0 } else { studio.length }
    is_added = studio.change(piece => {
      if starts_over { piece = Piece() }
      edits.add_series(edit piece, @found)
    })

    if not is_added { return }

    // Play will begin with the new figures, if any were laid.
    laid = studio.piece.timeline.in_order().filter(passage => passage.start >= end)
    studio.select(laid.first()?.id)
    player.move_to(laid.first()?.start else player.playhead)
    @text = ""
    on.close()
  }

  <dialog.Dialog class="paste" aria-label="Paste figures" on.close={on.close()}>
    <div class="stack">
      <hgroup>
        <h2>"Paste monthly figures"</h2>
        <p>
          "Copy cells from a spreadsheet, with months down the side or along the top, or a grid of "
          "years by months. Leave a missing month blank. A 0 means zero."
        </p>
      </hgroup>
      <uploads.DropZone on.files={for file in value { open(file) }}>
        <textarea
          aria-label="Your table"
          autofocus
          spellcheck="false"
          placeholder={example}
          value={edit @text}
          on.input={@answers = Answers {}}
        ></textarea>
      </uploads.DropZone>
      if @layout is :table(laid) {
        <QuestionFields asked={laid.questions} answers={edit @answers}/>
      }
      <div role="status">
        if @reading is :problem(reason) and not @text.is_blank() {
          <p class="alert warning">{reason}</p>
        } else if @erased > 0 {
          <p class="alert warning">
            "{@erased.with_noun("figure", "figures")} would become missing if you add this to the piece."
          </p>
        }
      </div>
      if not @found.is_empty() { <Preview found={@found}/> }
      <footer class="row">
        <uploads.FileButton
          class="ghost"
          accept=".csv,.tsv,.txt"
          multiple={false}
          on.files={for file in value { open(file) }}
        >
          <Icon name={icons.file_spreadsheet}/>
          "Open a CSV file"
        </uploads.FileButton>
        <button class="ghost end" on.click={on.close()}>"Cancel"</button>
        <button disabled={@found.is_empty()} on.click={accept(true)}>"Start a new piece"</button>
        <button class="primary" disabled={@found.is_empty()} on.click={accept(false)}>
          "Add to this piece"
        </button>
      </footer>
    </div>
  </dialog.Dialog>
}

view QuestionFields(asked: Questions, edit answers: Answers) {
  if asked.has_dashes {
    <fieldset>
      <legend>"What does a dash mean in this table?"</legend>
      for choice in Dashes.all {
        <label>
          <input
            type="radio"
            name="dashes"
            checked={@answers.dashes == choice}
            on.change={@answers.dashes = choice}
          />
          {choice.label}
        </label>
      }
    </fieldset>
  }
  if asked.doubtful_figure is some(cell) {
    <fieldset>
      <legend>"What do the points mark in figures like {cell}?"</legend>
      for choice in Points.all {
        <label>
          <input
            type="radio"
            name="points"
            checked={@answers.points == choice}
            on.change={@answers.points = choice}
          />
          "{choice.label}, as in {choice.example}"
        </label>
      }
    </fieldset>
  }
}

data Summary { place: Int, name: Text, months: Text, range: Text, missing: Text, zeros: Int }
pub Summary is fields.Fields

fn summarize(place: Int, pasted: Pasted, piece: Piece) -> Summary {
  figures = pasted.figures()
  is_update = piece.series_updated_by(pasted) is not none
  (blanks, missing) = (pasted.blank_count(), pasted.missing_count())
  name = if pasted.name.is_empty() { "No name" } else { pasted.name }
  Summary {
    place,
    name: if is_update { "{name} (updates the one you have)" } else { name },
    months: "{month.short_name(pasted.first)} to {month.short_name(pasted.last)}",
    range: "{figure.write(figures.min() else 0)} to {figure.write(figures.max() else 0)}",
    // The months that a table leaves out are missing only from a new series.
    missing: if is_update and blanks != missing {
      "{blanks} ({missing} in a new piece)"
    } else {
      "{missing}"
    },
    zeros: figures.count(it => it == 0),
  }
}

view Preview(found: List<Pasted>) {
  live rows = List.filled_by(found.size, at => summarize(at, found[at], studio.piece))
  live columns = [
    ("name", "Series"), ("months", "Months"), ("range", "Figures"), ("missing", "Missing"),
    ("zeros", "Zeros"),
  ].map(
    ((field, label)) => data_table.column(
      field,
      label,
      sortable: false,
      numeric: field is "missing" | "zeros",
    )
  )
  live table =
    data_table.table(@rows, row => "{row.place}", @columns, data_table.Query { page_size: 50 })

  <data_table.Table table={@table} label="What was read" style.max-height="14rem"/>
}
