// A chain for the runs that just need one, and what its preview says.
import server/scenarios { write_file }
import ./machine { in_each, with_sites, write_marks }

// Five hotels, with a little of everything.
pub fn with_example(scene: fn()) {
  hotels = "oslo,north bergen,north tromso,north rome,south bari,south"
  with_sites(hotels, in_each(hotels, [("index.html", "Welcome"), ("wifi.txt", "guest")]), () => {
    for hotel in ["oslo", "bergen", "rome", "bari"] { write_file("sites/{hotel}/spa.html", "Spa") }
    for hotel in ["oslo", "bergen"] { write_file("sites/{hotel}/img/logo.svg", "fjord") }
    write_file("sites/tromso/img/logo.svg", "aurora")
    write_marks(["rome,wifi.txt"])
    scene()
  })
}

// This is with its marks.
pub const example_preview = """
  New tree
    chain/
      files/index.html  (7 bytes, from bergen)
      files/spa.html  (3 bytes, from bergen)
      files/wifi.txt  (5 bytes, from bergen)
    regions/north/
      files/img/logo.svg  (5 bytes, from bergen)
    properties/tromso/
      files/img/logo.svg  (6 bytes, from tromso)
      hidden/spa.html
    properties/rome/
      files/wifi.txt  (5 bytes, from rome)

  Exceptions
    img/logo.svg
      properties/tromso replaces the copy in regions/north
    spa.html
      properties/tromso hides the copy in chain
    wifi.txt
      properties/rome keeps its marked file, but unmarked files with the same bytes are shared

  Before: 17 files in 5 hotels, 88 bytes
  After:  6 copies and 1 hiding marker, 31 bytes

  """
