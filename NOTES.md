# Notes

## Open questions about the spec
- **What does the server take for a hiding marker?** The spec doesn't say. Here each layer has its
  copies in `files/PATH`, and its markers, which are empty files, in `hidden/PATH`. That way no file
  name is reserved. A marker hides one path, and not a folder.
- **Does a mark cover the file or its bytes?** Here it covers the file. If one hotel's marked file
  has the same bytes as other hotels' unmarked files, those may still be shared, and the marked one
  stays in its property's folder as well. Bytes that only marked files hold are never shared.
- **Is "fewest" a count or a size?** Here it's a count, in which a copy and a marker are one each.

## Rules that must always hold
1. Every hotel serves exactly the paths and bytes that it did before: nothing lost, changed or added.
2. For each path, no other arrangement that keeps these rules has fewer copies and markers.
3. A file that's marked as one property's stays in that property's folder, and is never raised to
   its region or the chain.
4. The original sites are never changed, nor is anything else that was there. A preview writes
   nothing.
5. The new tree appears whole or not at all, and is the one that the preview showed.
