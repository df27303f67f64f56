// Which texts may spell a name, and which name a spelling reaches.
//
// Spellings with one `plain_form` are the same name, so a second can't be registered. But the first
// version only compared their `spaced_form`, and its data may have several names with one plain
// form. So a name's key is the spaced form of the spelling that it was registered with. It keeps
// that key when it's respelled, so ask `find_name` for a saved name's key, and don't work it out.
part of state

// A name is used in paths, so it has no slash and can't be "." or "..".
pub type Spelling = Text
  where it.size <= 200 and is_spelling(it),
    "must be up to 200 bytes, have a letter, and have no slash or control character"

fn is_spelling(text: Str) -> Bool {
  text.chars.any(c => unicode.is_letter(c))
    and text.chars.all(c => c != '/' and not c.is_unsafe_to_print())
}

// What a request may give as a name or a label. This is apart from Spelling so that it can be
// narrowed without making saved rows unreadable.
pub type NewSpelling = Spelling
  where it.chars.all(c => not unicode.is_default_ignorable(c)),
    "can't have an invisible character, such as a soft hyphen or a zero-width space",
    fits_in_path(it), "can't have just . or .. before or after a semicolon or a backslash"

// Fails just as reading `field` as a NewSpelling would.
pub fn check_new_spelling(field: Str, spelling: Spelling) {
  claim succeeds == (NewSpelling.of(spelling) is not none)

  if NewSpelling.of(spelling) is not none { return }

  // `of` doesn't say which condition failed, but a reader gives its message.
  _ = json.decode<NewSpelling>(json.quote(spelling)) catch refusal {
    fail error.with_field(error.bad_request(refusal.reason_as_sentence()), field)
  }

  panic("a reader tests the same conditions as `of`")
}

const segment_ends = ascii_set(`;\`)

// The server refuses a path that has . or .. as a segment, and takes these to end one too.
fn fits_in_path(text: Str) -> Bool {
  text.split_in(segment_ends).all(segment => segment != "." and segment != "..")
}

// Two spellings are the same name if this is the same for both. It ignores all that `spaced_form`
// does, and any space beside a full stop or a hybrid sign.
pub fn plain_form(spelling: Str) -> Text {
  var plain = ""
  for word in spaced_form(spelling).words() {
    is_beside_sign = [".", "×"].any(sign => plain.ends_with(sign) or word.starts_with(sign))
    if not plain.is_empty() and not is_beside_sign { plain.push(' ') }
    plain.add(word)
  }

  plain
}

// Keeps where a spelling has space between words, and ignores how much, its case and how an accent
// was typed.
pub fn spaced_form(spelling: Str) -> Text {
  var spaced = ""
  for c in spelling.chars {
    spaced.push_char(if c.is_space() { ' ' } else { c })
  }

  unicode.name_key(spaced.words().list().join(" "))
}

// Returns the key of the name that a spelling reaches. Of several with its plain form, that's the
// one whose key is its spaced form, or else the first to be registered.
pub fn State.find_name(self, spelling: Str) -> Text? {
  claim if result is some(key) { @names.row(key) is not none }
  claim if @names.row(spaced_form(spelling)) is not none {
    result == some(spaced_form(spelling))
  } else if result is some(found) {
    @names.row(found) is some(first)
      and is_spelled(first, plain_form(spelling))
      and every key: Text {
        if @names.row(key) is some(name) and is_spelled(name, plain_form(spelling)) {
          first.registered <= name.registered
        }
      }
  } else {
    not @has_name(plain_form(spelling))
  }

  key = spaced_form(spelling)
  if @names.has(key) { return key }
  same = @names.all_with_key(it => it.plain_form, plain_form(spelling)).to_list()
  same.min_by(((_, name)) => name.registered)?.0
}

// Returns the key of the name that's shown just like this.
fn State.key_spelled(self, spelling: Spelling) -> Text? {
  claim every key: Text { (result == some(key)) == (@spelling_of(key) == spelling) }

  @names.find(it => it.spelling, spelling)?.0
}

pub spec fn State.spelling_of(self, key: Text) -> Spelling? { @names.row(key)?.spelling }

pub spec fn State.has_name(self, form: Text) -> Bool {
  any key: Text { @names.row(key) is some(name) and is_spelled(name, form) }
}

spec fn is_spelled(name: Name, form: Text) -> Bool {
  if plain_form(name.spelling) returns own { own == form }
}

// Each name's spelling reaches it, even where older data has several names with one plain form.
pub spec fn State.has_right_keys(self) -> Bool {
  every key: Text {
    if @names.row(key) is some(name) {
      plain_form(name.spelling) returns _
        and if spaced_form(name.spelling) returns own and plain_form(name.spelling) returns form {
          has_form(key, form) and every other_key: Text {
            if other_key != key
                and @names.row(other_key) is some(other)
                and is_spelled(other, form) {
              name.registered != other.registered
                and own != other_key
                and (own == key or name.registered < other.registered)
            }
          }
        }
    }
  }
}

// Every spelling with this spaced form has that plain form.
spec fn has_form(key: Text, form: Text) -> Bool {
  every spelling: Text {
    if spaced_form(spelling) returns own and own == key {
      plain_form(spelling) returns _ and if plain_form(spelling) returns its { its == form }
    }
  }
}

// A name may be stored if its spelling is new, or else in place of the one that its spelling
// reaches.
pub proof fn keys_stay_right(before: State, after: State, key: Text, name: Name) {
  require before.has_right_keys()
  require if before.names.row(key) is some(was) {
    before.find_name(name.spelling) == some(key) and name.registered == was.registered
  } else {
    before.find_name(name.spelling) is none and key == spaced_form(name.spelling)
  }

  require after.names.differs_only_at(before.names, key), after.names.row(key) == some(name)
  claim after.has_right_keys()
}
