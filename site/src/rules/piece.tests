import ./sample

test "a piece that's saved reads back" {
  expect decode(json.encode(sample.piece())) == sample.piece()
}

test "a saved piece that's damaged is refused" {
  saved = json.encode(sample.piece())
  (good, bad) = each(
    (`"series":3`, `"series":9`),
    (`"scale":1`, `"scale":2`),
    (`"track":2`, `"track":7`),
    (`"track":0`, `"track":1`),
    (`"id":2`, `"id":1`),
    (`"pace":240`, `"pace":0`),
    (`"start":0`, `"start":600000`),
  )

  expect saved.contains(good) and decode(saved.replace(good, bad)) is none
}

test "a saved piece in which two passages share an id is refused" {
  saved = json.encode(sample.piece())
  expect saved.contains(`"id":9`) and decode(saved.replace(`"id":9`, `"id":8`)) is none
}

test "a saved piece calls a scale's width “octaves”, and a series' remarks “notes”" {
  saved = `{"title":"Test","series":[{"id":1,"name":"Air","figures":[[24288,1.000]],"first":24288,`
    + `"last":24288,"notes":[[24288,"Carnival"]],"source":""}],"scales":[{"id":1,"name":"Shared",`
    + `"tuning":"major","octaves":3,"register":"middle","range":"fitted"}],"tracks":[{"id":1,`
    + `"voice":"pan","side":"both","is_muted":false}],"timeline":[],"audience":"radio",`
    + `"matters_from":10}`

  opened = decode(saved) else panic("it opens")
  expect opened.scales[0].width == 3 and opened.series[0].remarks.values() == ["Carnival"]
  expect json.encode(opened) == saved
}
