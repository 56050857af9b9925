test "the folders above a path come from the top down" {
  expect folders_above("img/icons/wifi.svg") == ["img", "img/icons"]
  expect folders_above("page.html").is_empty()
}

test parent {
  "img/icons/wifi.svg" => "img/icons"
  "page.html"          => ""
}
