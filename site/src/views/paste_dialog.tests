import test_tabs { BrowserTab, css, open_tab, wait }
import ../browsing { FakeSpeaker, played, saved }
import ../rules/clip { Sound }
import ../rules/figure { Figure }
import ../state/speaker { Speaker }

with test_tabs, Speaker = FakeSpeaker {}

const table = "Month\tAir\tSea\n2024-01\t41,200\t0\n2024-02\t\t0\n2024-03\t39,000\t7"

test "a pasted table is previewed, and starts a piece that outlasts a reload" {
  tab = open_tab("/")
  tab.click("Paste figures")
  tab.type("Your table", table)
  expect tab.texts(css("dialog td")) == [
    "Air", "Jan 2024 to Mar 2024", "39,000 to 41,200", "1", "0",
    "Sea", "Jan 2024 to Mar 2024", "0 to 7", "0", "2",
  ]
  tab.click("Start a new piece")
  tab.reload()
  expect tab.texts(css(".block-title")) == ["Air", "Sea"]
}

test "starting over can be undone and redone" {
  tab = open_tab("/")
  tab.click("Paste figures")
  tab.type("Your table", table)
  tab.click("Start a new piece")
  tab.click("Undo")
  expect tab.count(css(".block-title")) == 5 and tab.is_disabled("Undo")
  tab.click("Redo")
  expect tab.count(css(".block-title")) == 2
}

test "a bad table says why, and is still there after the dialog has been closed" {
  tab = open_tab("/")
  tab.click("Paste figures")
  tab.type("Your table", "2024-01,12\nSpring,5")
  expect tab.has_text(css("dialog .alert"), "“Spring” isn't a month")
    and tab.is_disabled("Add to this piece")
  tab.press("escape")
  tab.click("Paste figures")
  expect tab.value("Your table") == "2024-01,12\nSpring,5"
}

test "a dropped file is read, and the preview warns of an update" {
  tab = open_tab("/")
  tab.add_file("yachts.csv", "text/csv", "Month,Yacht arrivals\n2024-01,4000".bytes)
  tab.click("Paste figures")
  tab.drop_files("Your table", ["yachts.csv"])
  expect tab.is_visible("Yacht arrivals (updates the one you have)")
  tab.click("Add to this piece")
  expect tab.count(css(".block-title")) == 5
}

test "figures that are added to a piece are where the playhead goes" {
  tab = open_tab("/")
  tab.click("Paste figures")
  tab.type("Your table", table)
  tab.click("Add to this piece")
  expect tab.texts(css(".subject")) == ["Air, January 2024"]
    and tab.texts(css(".lit")) == ["41,200"]
}

fn open_paste(text: Str) -> BrowserTab {
  tab = open_tab("/")
  tab.click("Paste figures")
  tab.type("Your table", text)
  tab
}

// Nothing is previewed, and nothing can be added.
fn is_held(tab: BrowserTab) -> Bool {
  tab.count(css("dialog td")) == 0
    and tab.is_disabled("Add to this piece")
    and tab.is_disabled("Start a new piece")
}

test "an update that takes no figure away doesn't say that it would" {
  (text, missing) = each(
    ("Month,Stay-over visitors\n2019-03,66400\n2023-11,43700", "0 (55 in a new piece)"),
    (
      "Stay-over visitors,Jan,Feb,Mar\n2022,39300,48900,57700\n2023,58000,64300,73600",
      "0 (9 in a new piece)",
    ),
    ("Month,Stay-over visitors\n2021-08,30200\n2021-09,n/a", "1"),
  )

  tab = open_paste(text)
  expect tab.texts(css("dialog td"))[3] == missing and tab.count(css("dialog .alert")) == 0
  tab.click("Add to this piece")
  expect saved(tab).series[0].figures.size == 58
}

const with_blanks = "Month,Stay-over visitors\n2023-01,58000\n2023-02,\n2023-03,n/a\n2023-06,41400"

fn first_half_of_2023(tab: BrowserTab) -> List<Figure?> {
  series = saved(tab).series[0]
  List.filled_by(6, at => series.figure(2023 * 12 + at))
}

test "the preview says how many figures would become missing, and one Undo brings them back" {
  tab = open_paste(with_blanks)
  expect tab.texts(css("dialog [role=status] .alert"))
    == ["2 figures would become missing if you add this to the piece."]
  expect tab.texts(css("dialog td"))[3] == "2 (4 in a new piece)"
  tab.click("Add to this piece")
  expect first_half_of_2023(tab) == [58_000, none, none, 58_400, 42_700, 41_400]
  tab.click("Undo")
  expect first_half_of_2023(tab) == [57_900, 64_200, 73_500, 58_400, 42_700, 41_300]
}

test "in a new piece, the months that a table leaves out are missing" {
  tab = open_paste(with_blanks)
  tab.click("Start a new piece")
  expect first_half_of_2023(tab) == [58_000, none, none, none, none, 41_400]
}

test "the figures that would become missing are counted over every series" {
  tab = open_paste("Month,Yacht arrivals,New,Cruise passengers\n2023-01,1,,\n2023-02,,2,3")
  expect tab.has_text(css("dialog .alert"), "2 figures would become missing")
}

test "an update tells a dash, a row that stops short and a blank apart" {
  (meaning, warning, august): (Str, Str, Figure?) =
    each(("Zero", "1 figure", some(0)), ("Missing", "2 figures", none))
  tab = open_paste("Year,Month,Yacht arrivals\n2023,Aug,-\n2023,Sep\n2023,Oct, \n2024,Feb,4100")
  tab.click(meaning)
  expect tab.texts(css("dialog [role=status] .alert"))
    == ["{warning} would become missing if you add this to the piece."]
  tab.click("Add to this piece")
  yachts = saved(tab).series[2]
  expect List.filled_by(7, at => yachts.figure(2023 * 12 + 7 + at))
    == [august, 240, none, 2100, 3900, none, 4100]
  expect tab.is_visible("Yacht arrivals: January 2022 to December 2023, at 0:39.4")
}

test "a table with spaces between its columns is refused, and nothing can be added" {
  tab = open_paste("Month Visitors\n2024-01 12,500\n2024-02 14,300\n2024-03 9,800")
  expect is_held(tab) and tab.has_text(css("dialog .alert"), "The row “2024-01 12,500”")
}

const summer = "Month\tSea\n2024-05\t14,000\n2024-06\t-\n2024-07\t0\n2024-08\tn/a"

test "a dash is asked about, and sounds as the answer says" {
  (meaning, missing, zeros, june) =
    each(("Zero", "1", "2", Sound.tone(6000)), ("Missing", "2", "1", Sound.hiss))
  tab = open_paste(summer)
  expect is_held(tab) and tab.count(css("dialog :checked")) == 0
  expect tab.texts(css("dialog legend")) == ["What does a dash mean in this table?"]
  tab.click(meaning)
  expect tab.texts(css("dialog td"))[3..] == [missing, zeros]
  tab.click("Start a new piece")
  tab.click("Play")
  wait(2s)
  expect played().map(it => it.0) == [:tone(8400), june, :tone(6000), :hiss]
}

test "an answer isn't carried over to the next table, whether it's pasted or opened" {
  tab = open_paste(summer)
  tab.click("Zero")
  expect not is_held(tab)
  if each(true, false) {
    tab.type("Your table", "2023-01,5\n2023-02,-")
  } else {
    tab.add_file("next.csv", "text/csv", "2023-01,5\n2023-02,-".bytes)
    tab.drop_files("Your table", ["next.csv"])
  }

  expect is_held(tab) and tab.count(css("dialog :checked")) == 0
  tab.click("Missing")
  expect tab.texts(css("dialog td"))[1..] == ["Jan 2023 to Feb 2023", "5 to 5", "1", "0"]
}

const thousands = "Thousands, as in 1.250,5"
const decimals = "Decimals, as in 1,250.5"

test "points are asked about, and the preview or the refusal follows the answer" {
  tab = open_paste("2024-01\t41.200\n2024-02\t950\n2024-03\t68,5")
  expect is_held(tab) and tab.count(css("dialog :checked")) == 0
  expect tab.texts(css("dialog legend")) == ["What do the points mark in figures like 41.200?"]
  tab.click(decimals)
  expect is_held(tab) and tab.has_text(css("dialog .alert"), "“68,5” isn't a figure")
  tab.click(thousands)
  expect tab.texts(css("dialog td"))[2] == "68.5 to 41,200"
  tab.click("Start a new piece")
  expect saved(tab).series[0].figures.values() == [41_200, 950, 68.5]
}

test "a file that raises both questions waits for both answers" {
  (first, second) = each(("Zero", thousands), (thousands, "Zero"))
  tab = open_paste("")
  tab.add_file("sea.csv", "text/csv", "Maand;Zee\n2024-01;1.041.200\n2024-02;$ -".bytes)
  tab.drop_files("Your table", ["sea.csv"])
  tab.click(first)
  expect is_held(tab)
  tab.click(second)
  expect tab.texts(css("dialog td")) == ["Zee", "Jan 2024 to Feb 2024", "0 to 1,041,200", "0", "1"]
}

test "a table with neither asks nothing" {
  tab = open_paste("2024-01\t0.125\n2024-02\t68.2\n2024-03\t1234.567\n2024-04\t41,200")
  expect tab.count(css("dialog fieldset")) == 0
  tab.click("Start a new piece")
  expect saved(tab).series[0].figures.values() == [0.125, 68.2, 1234.567, 41_200]
}
