import ./problem { Problem }
import ./samples { Change, SampleChain, SampleRegion }

// Returns the files that the rows mark, in a chain of two hotels that have a page and a logo.
fn marked_by(rows: Str) -> List<Text> {
  var chain = samples.chain_of(SampleChain {
    changes: [Change { at: :page, to: :first }, Change { at: :logo, to: :second }],
    regions: List.filled(2, SampleRegion { hotels: [[]] }),
  })

  apply(parse("property,path\n{rows}"), edit chain)
  chain.regions.flat_map(
    region => region.hotels.flat_map(
      hotel => hotel.files.filter_map((path, file) => if file.is_marked {
        "{hotel.name} {path}"
      } else {
        none
      })
    )
  )
}

test "a mark covers one hotel's file, or every hotel's" {
  expect marked_by("").is_empty()
  expect marked_by("r1h0,page.html") == ["r1h0 page.html"]
  expect marked_by("*,page.html\nr1h0,page.html") == ["r0h0 page.html", "r1h0 page.html"]
}

test "a mark on a folder covers the files below it" {
  expect marked_by("r0h0,{each("img", "img/")}") == ["r0h0 img/logo.svg"]
}

test "a mark that covers nothing is refused" {
  expect marked_by("*,img\nr0h0,page") fails Problem {
    message: "line 3: \"page\" matches no file of \"r0h0\"",
  }

  row = each(
    "r9h9,page.html",
    "*,im",
    "*,logo.svg",
    "*,/page.html",
    "*,*.html",
    "*,/",
    "*,",
    ",img",
  )
  expect marked_by(row) fails Problem { .. }
}

test "a list without its header is refused, and not taken for an empty one" {
  expect parse(each("oslo,wifi.txt\n", "")) fails Problem {
    message: "line 1: expected a header with the columns property and path",
  }
}
