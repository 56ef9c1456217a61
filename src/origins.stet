// Remembers which saved rules an edit began from. A kept file may have nothing but the edit, so
// that goes in its name.
import codec
import sha256

const marker = ".from-"
const fingerprint_bytes = 8

pub data Origin { fingerprint: Text }

pub fn Origin.of(rules_text: Str) -> Origin {
  Origin { fingerprint: codec.hex(sha256.sha256(rules_text)[..fingerprint_bytes]) }
}

// The name for a kept file whose edit began from these rules.
pub fn Origin.added_to(self, name: Str) -> Text { "{name}{marker}{@fingerprint}" }

pub fn named_in(path: Path) -> Origin? {
  name = "{try path.name()}"
  fingerprint = try name.cut_last_text(marker).1
  bytes = try codec.from_hex(fingerprint)
  if bytes.size == fingerprint_bytes { Origin { fingerprint } } else { none }
}

// A later version has to read the names that this one gives.
expect Origin.of("abc").added_to("edit") == "edit.from-ba7816bf8f01cfea"
expect named_in("/tmp/edit.from-ba7816bf8f01cfea") == Origin.of("abc")

test "other names have no origin" {
  expect named_in(each("edit", "edit.from-monday", "edit.from-2027", "/")) is none
  expect named_in("a.from-ba7816bf8f01cfea/edit") is none
}
