// Compares the different ways of writing a document's URI.

// Returns one spelling for URIs that differ only in their escapes, in a drive letter's case or in
// leaving out an empty host, as an editor's file:///c%3A/x and a helper's file:/C:/x do. It's
// bytes, since a file's name needn't be UTF-8.
pub fn canonical(uri: Str) -> List<u8> {
  decoded = uri.bytes.percent_decode() else copy uri.bytes
  path = local_path(decoded) else return decoded
  if not has_drive(path) { return concat(["file:///", path]) }
  concat(["file:///", path[..1].lower_ascii(), path[1..]])
}

// Returns the path of a file URI that names no host, without its first slash.
fn local_path(uri: [u8]) -> [u8]? {
  if uri.starts_with("file://") { uri.strip_prefix("file:///") } else { uri.strip_prefix("file:/") }
}

fn has_drive(path: [u8]) -> Bool { path.get(1) == ':' }

// True if a name that the user typed is the URI, or the last parts of its path.
pub fn ends_with_name(uri: Str, name: Str) -> Bool {
  standard = canonical(uri)
  parts = name.trim_prefix("/")
  standard == canonical(name) or ends_with_parts(uri, parts) or ends_with_parts(standard, parts)
}

// A drive letter may be in either case, but only at the start of the whole path.
fn ends_with_parts(uri: [u8], parts: Str) -> Bool {
  if uri.ends_with("/" + parts) { return true }
  path = local_path(uri) else return false
  (has_drive(path) or path.slice(1, 4)?.equals_no_case_ascii("%3a") == true)
    and path.equals_no_case_ascii(parts)
    and path[1..] == parts.bytes[1..]
}

expect canonical("file:///c%3A/a%20B") == canonical("file:///C:/a B")
expect canonical("file:///a") != canonical("file:///A")
expect canonical("file:///100%") == "file:///100%".bytes

expect ends_with_name(
  "file:///x/my%20notes.md",
  each("my notes.md", "my%20notes.md", "/x/my notes.md"),
)

expect not ends_with_name("file:///x/notes.md", "tes.md")
expect not ends_with_name("file:///mnt/c:/a", "C:/a")
