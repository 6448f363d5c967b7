// The rules for the names of regions and guards.
//
// Two names are the same if they have the same key. A bare key is a key without its spaces and
// dashes. Two different names with the same bare key are twins, and only the first may be declared.
import unicode
import ./dog { Source }
import ./problems { Problem }

pub spec fn key_of(name: Text) -> Text {
  opaque
  name_key(name)
}

pub spec fn bare_key_of(key: Text) -> [u8] {
  opaque
  key.bytes.filter(byte => byte != ' ' and byte != '-')
}

// A name may be declared again, so a difference that the groomer can't see mustn't count: it would
// declare a second region, and that one would be protected. So a key ignores case, spacing,
// invisible characters, and typesetting such as ligatures.
pub fn name_key(name: Str) -> Text {
  // Most names are ASCII, which has no typesetting to undo.
  if name.is_ascii() { fold_case_and_spacing(name) } else { fold_case_and_spacing(as_typed(name)) }
}

fn fold_case_and_spacing(name: Str) -> Text { unicode.name_key(unicode.words(name).join(" ")) }

// Returns what would have been typed for a name that was pasted.
fn as_typed(name: Str) -> Text {
  var plain = ""
  plain.reserve(name.size)

  // Accents are split off, so that the ligature in ǽ is found too.
  for char in unicode.nfkd(name).chars {
    match char {
      ' '..='~' => plain.push_char(char)
      '‘' | '’' | '‚' | '‛' | '‹' | '›' | 'ʼ' => plain.push('\'')
      '“' | '”' | '„' | '\u{201f}' | '«' | '»' => plain.push('"')
      'œ' | 'Œ' => plain.add("oe")
      'æ' | 'Æ' => plain.add("ae")
      '\u{2044}' => plain.push('/')  // the slash in a fraction such as ½
      _ if is_dash(char) => plain.push('-')
      else => if not unicode.is_default_ignorable(char) { plain.push_char(char) }
    }
  }

  plain
}

// Unicode also counts the swung dash and the minus sign, which are in other categories.
fn is_dash(char: Char) -> Bool {
  unicode.category(char) == :dash_punctuation or char is '\u{2053}' | '\u{2212}'
}

fn bare_key(key: Text) -> List<u8> {
  claim result == bare_key_of(key)

  var bare = copy key.bytes
  bare.retain(byte => byte is not ' ' | '-')
  bare
}

// A name as a line declares it, and what it stands for.
pub data Declared<T> { name: Text, key: Text, source: Source, value: T }

// The first declaration of each name of one kind. They're kept by their bare keys, so a twin finds
// its place taken.
pub type Names<T: Copy> { by_bare_key: Map<List<u8>, Declared<T>> }
  claim every bare, declared in @by_bare_key { bare == bare_key_of(declared.key) }

pub fn Names.new() -> Names<T> { Names { by_bare_key: Map() } }

pub spec fn Names.value_of(self, key: Text) -> T? {
  declared = try @by_bare_key.get(bare_key_of(key))
  if declared.key == key { declared.value } else { none }
}

pub spec fn Names.key_like(self, bare: [u8]) -> Text? { @by_bare_key.get(bare)?.key }

// A twin isn't another spelling of a name, so it finds nothing.
pub fn Names.find(self, name: Text) -> T? {
  claim result == @value_of(key_of(name))

  key = name_key(name)
  declared = try @by_bare_key.get(bare_key(key))
  if declared.key == key { declared.value } else { none }
}

// Returns the declaration that a new one repeats, if any. A twin is refused, since it was likely
// meant as the earlier name, and a line that named it would miss.
pub fn Names.earlier(self, new: Declared<T>) -> read Declared<T>? {
  known = try @by_bare_key.get(bare_key(new.key))
  if known.key != new.key {
    fail Problem {
      message: "\"{new.name}\" is too like \"{known.name}\"",
      source: new.source,
      earlier: known.source,
    }
  }

  known
}

pub fn Names.add(edit self, take new: Declared<T>) {
  proved require @key_like(bare_key_of(new.key)) is none

  bare = bare_key(new.key)
  @by_bare_key[bare] = new
}
