// Compares the different ways of writing a document's URI.

// Returns one spelling for URIs that differ only in their escapes or in a drive letter's case, as
// an editor's file:///c%3A/x and a helper's file:///C:/x do. It's bytes, since a file's name
// needn't be UTF-8.
pub fn canonical(uri: Str) -> List<u8> {
  decoded = uri.bytes.percent_decode() else copy uri.bytes
  path = decoded.strip_prefix("file:///") else return decoded
  if path.get(1) != ':' { return decoded }
  concat(["file:///", path[..1].lower_ascii(), path[1..]])
}

// True if a name that the user typed is the URI, or the last parts of its path.
pub fn ends_with_name(uri: Str, name: Str) -> Bool {
  ending = "/" + name.trim_prefix("/")
  canonical(uri) == canonical(name) or uri.ends_with(ending) or canonical(uri).ends_with(ending)
}

expect canonical("file:///c%3A/a%20B") == canonical("file:///C:/a B")
expect canonical("file:///a") != canonical("file:///A")
expect canonical("file:///100%") == "file:///100%".bytes

expect ends_with_name(
  "file:///x/my%20notes.md",
  each("my notes.md", "my%20notes.md", "/x/my notes.md"),
)

expect not ends_with_name("file:///x/notes.md", "tes.md")
