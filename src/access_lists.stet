// Finds Linux's POSIX access lists.
import file_details
import io

// A folder's default list says nothing about who may enter, but what's made in it inherits the
// list.
pub table ListKind | attribute: Str {
  access           | "system.posix_acl_access"
  default          | "system.posix_acl_default"
}

pub fn has_list(opened: any file_details.Opened, kind: ListKind) -> Bool {
  names = file_details.attributes(opened) catch io.Error { reason: :unsupported, .. } {
    return false
  }

  names.any(name => name == kind.attribute.bytes)
}
