test "a location splits into the part and the path that it was made from" {
  (part, path) = (each(Part.all), each("spa.html", "hidden/files/empty"))
  expect split_location(part.location(path)) == (part, path)
  expect whole_name(region_folder("north"), part, path) == "regions/north/{part.location(path)}"
}

test "what's outside files and hidden has no part" {
  expect split_location(each("files", "Files/a", "img/files/a")) is none
}
