// A name is all that the screens, the history and the mail show of who someone is.
import calls
import unicode
import server/account
import ./state { State, UserName }

pub const app_name = "On-Call Favors"

// It has nothing that's invisible, that breaks a line or that turns the text after it backward.
pub fn is_plain(name: Str) -> Bool {
  account.is_visible_name(name) and not name.chars.any(is_blank)
}

// Unicode calls these printable, but they're drawn as nothing.
fn is_blank(char: Char) -> Bool {
  Int(char) is 0x2800 | 0xfffc | 0x13441 | 0x13442 | 0x16fe4 | 0x1d159
}

pub type PlainName = UserName where is_plain(it)

// What to save for a name that was typed or pasted.
pub fn tidied(typed: Str) -> PlainName {
  PlainName.of(single_spaced(typed))
    else fail calls.invalid("That name has a hidden character in it. Type it again by hand.")
}

fn single_spaced(name: Str) -> Text { unicode.words(name).join(" ") }

// Namesakes who are already saved may keep their name.
pub fn is_taken(db: State, own_id: Str, name: Str) -> Bool {
  db.profiles.get(own_id)?.name != name and is_someone_elses(db, own_id, name)
}

// The app and those who have left count too, since the history names them.
pub fn is_someone_elses(db: State, own_id: Str, name: Str) -> Bool {
  claim result
    == (reading(name) == reading(app_name) or any id: Text {
      id != own_id and db.profiles.row(id) is some(other) and reading(other.name) == reading(name)
    })

  if is_the_apps(name) { return true }
  db.profiles.all().keys().any(id => {
    id != own_id and db.profiles.get(id) is some(other) and reading(other.name) == reading(name)
  })
}

pub fn is_the_apps(name: Str) -> Bool { reading(name) == reading(app_name) }

// Leaves out what a reader wouldn't tell two people apart by: case, spacing, joiners, the width or
// style of a letter, and the kind of dash or apostrophe. A Latin a and a Cyrillic one still differ.
fn reading(name: Str) -> Text {
  var seen = unicode.split_where(unicode.nfkc(name), is_unseen).join("")
  seen = unicode.split_where(seen, is_dash).join("-")
  seen = unicode.split_where(seen, is_curly_apostrophe).join("'")
  unicode.name_key(single_spaced(seen))
}

fn is_unseen(char: Char) -> Bool {
  unicode.is_default_ignorable(char)
    or is_blank(char)
    or not (unicode.is_printable(char) or char.is_space())
}

// The hyphen bullet, the swung dash and the minus sign are in other categories.
fn is_dash(char: Char) -> Bool {
  unicode.category(char) is :dash_punctuation or Int(char) is 0x2043 | 0x2053 | 0x2212
}

fn is_curly_apostrophe(char: Char) -> Bool { Int(char) is 0x2bc | 0x2018 | 0x2019 | 0x201b }
