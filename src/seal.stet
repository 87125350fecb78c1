// Ends each saved page with its file's name and a digest of the rest. That tells it from a copy,
// and from a page that someone has changed.
import codec
import sha256

// It's an XML comment, which may follow a document.
fn seal(name: Str, page: [u8]) -> Text { "<!-- {name} {codec.hex(sha256.sha256(page))} -->\n" }

// Returns what to save under this name.
pub fn sealed(name: Str, page: [u8]) -> List<u8> { concat([page, seal(name, page)]) }

// Reports whether a file is just as `sealed` made it for this name.
pub fn is_intact(name: Str, contents: [u8]) -> Bool {
  page_size = contents.size - seal(name, []).size
  page_size >= 0 and contents == sealed(name, contents[..page_size])
}

// Returns the page that's in an intact file.
pub fn unsealed(name: Str, contents: [u8]) -> [u8] {
  contents[..contents.size - seal(name, []).size]
}

// So the next run can always replace what this one saves, and compare its own pages with it.
pub proof fn a_sealed_page_is_intact(name: Str, page: [u8]) {
  claim is_intact(name, sealed(name, page))
  claim if unsealed(name, sealed(name, page)) returns found { found == page }
}
