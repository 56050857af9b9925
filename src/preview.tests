import ./chain { SiteFile }
import ./planner
import ./models/samples

test "a file's name can't add lines or escapes to the preview" {
  var chain = samples.pages([[:absent]])
  chain.regions[0].hotels[0].files["a\n\u{1b}b"] = SiteFile { version: 1 }
  expect render(planner.make_plan(chain), chain) == """
    New tree
      properties/r0h0/
        files/a\u{fffd}\u{fffd}b  (6 bytes, from r0h0)

    No exceptions

    Before: 1 file in 1 hotel, 6 bytes
    After:  1 copy and 0 hiding markers, 6 bytes

    """
}
