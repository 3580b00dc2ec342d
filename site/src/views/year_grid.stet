// One series as a grid of years by months. Its cells light up as they sound, and can be edited.
import browser
import fields
import page
import extra/data_table
import extra/data_table/grid
import widgets/toasts
import ../rules/figure { Figure }
import ../rules/month { Month }
import ../rules/series { Series }
import ../state/focus
import ../state/player
import ../state/studio

// The grid edits a record's fields by name, so each month needs one.
data YearRow {
  year: Int,
  jan: Text,
  feb: Text,
  mar: Text,
  apr: Text,
  may: Text,
  jun: Text,
  jul: Text,
  aug: Text,
  sep: Text,
  oct: Text,
  nov: Text,
  dec: Text,
}

pub YearRow is fields.Fields

fn row_for(series: Series, year: Int) -> YearRow {
  c = List.filled_by(
    12,
    at => series.figure(year * 12 + at).map(known => figure.write(known)) else "",
  )
  YearRow {
    year,
    jan: c[0],
    feb: c[1],
    mar: c[2],
    apr: c[3],
    may: c[4],
    jun: c[5],
    jul: c[6],
    aug: c[7],
    sep: c[8],
    oct: c[9],
    nov: c[10],
    dec: c[11],
  }
}

fn month_of(row: YearRow, field: Str) -> Month? { month.of(row.year, try month.read_name(field)) }

const year_width = 54

// Wide enough for the longest figure, so that none is cut short.
fn month_width(series: Series) -> data_table.Width {
  longest = series.figures.values().map(known => figure.write(known).size).max() else 0
  max(60, 16 + longest * 7)
}

fn columns(width: data_table.Width) -> List<data_table.Column> {
  months = month.names.map(name => {
    short = name.first_bytes(3)
    data_table.column(short.lower_ascii(), short, sortable: false, width: width, numeric: true)
  })

  [data_table.column("year", "Year", sortable: false, width: year_width)] + months
}

// If any cell isn't a figure, none is changed.
fn save(series_id: Int, edits: [grid.Edit<YearRow>]) {
  var changes = List<(Month, Figure?)>()
  for change in edits {
    for cell in fields.values(change.after).filter(cell => change.fields.has(cell.name)) {
      when = month_of(change.after, cell.name) else panic("only months can be edited")
      typed = figure.read(cell.text)
      if typed is none and not figure.means_missing(cell.text) {
        return toasts.show("“{cell.text}” isn't a figure, so nothing was changed.", kind: :warning)
      }

      changes.push((when, typed))
    }
  }

  studio.change_series(
    series_id,
    series => for (when, typed) in changes { series.set(when, typed) },
  )
}

// Grids are short when several are shown, so that all their lit cells fit on the screen.
pub view YearGrid(series: Series, is_short: Bool) {
  live first_year = month.year(series.first)
  live rows = List.filled_by(
    month.year(series.last) - @first_year + 1,
    at => row_for(series, @first_year + at),
  )
  live width = month_width(series)
  live table = data_table.table(@rows, row => "{row.year}", columns(@width), is_paged: false)
  live cursor =
    grid.cursor(@table, can_edit: (_, field) => field != "year", on.edit: save(series.id, value))
  live lit =
    player.sounding.filter(note => note.series() == series.id).filter_map(note => note.month())

  task keep_lit_cell_in_view {
    restart on @lit, is_short

    when = @lit.first() else return
    await next_draw()
    box = page.rect("#years-{series.id}") else return
    if focus.is_within("#years-{series.id}") and not player.is_playing { return }
    row = page.rect("#years-{series.id} tbody tr:has(.figure)") else return
    left = F64(year_width + when % 12 * @width) - box.width / 2.0
    top = F64(month.year(when) - @first_year + 1) * row.height - box.height / 2.0
    Window.scroll("years-{series.id}", left.to_int_clamped(), top.to_int_clamped())
  }

  fn hear_cursor() {
    cell = @cursor.cell else return
    if @cursor.editing is not none { return }
    player.seek_month(series.id, month.of(@first_year + cell.line, cell.column) else return)
  }

  // The grid would take a space for the start of an edit, which leaves the month blank. So this has
  // to hear the key first.
  fn play_on_space(event: KeyboardEvent) {
    if event.key != " " or @cursor.editing is not none { return }
    event.stop_propagation()
    if event.ctrl_key or event.meta_key or event.alt_key { return }
    event.prevent_default()
    if not event.repeat { player.toggle() }
  }

  <div
    role="presentation"
    on.mount={element.on_keydown(key => play_on_space(key), capture: true)}
    on.click={hear_cursor()}
    on.keyup={if event.key.starts_with("Arrow") { hear_cursor() }}
  >
    <grid.Grid
      table={@table}
      cursor={@cursor}
      label={series.name}
      id="years-{series.id}"
      class="years pin-first"
      class.short={is_short}
    >
      view cell(row, field) {
        if month_of(row, field) is some(when) {
          <Cell series={series} when={when} is_lit={@lit.has(when)}/>
        } else {
          <b>"{row.year}"</b>
        }
      }
    </grid.Grid>
  </div>
}

view Cell(series: Series, when: Month, is_lit: Bool) {
  <span
    class="figure"
    class.lit={is_lit}
    class.remarked={series.remarks.has(when)}
    data-tip={series.remarks.get(when)}
  >
    if series.figure(when) is some(known) {
      {figure.write(known)}
    } else if series.first <= when <= series.last or is_lit {
      <i>"missing"</i>
    }
  </span>
}
