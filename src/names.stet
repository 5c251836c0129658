// A name is all that the screens, the history and the mail show of who someone is.
import unicode
import server/account
import ./state { State }

// It has nothing that's invisible, that breaks a line or that turns the text after it backward.
pub fn is_plain(name: Str) -> Bool { account.is_visible_name(name) }

// Those who have left count too, since the history still names them.
pub fn is_someone_elses(db: State, own_id: Str, name: Str) -> Bool {
  claim result == any id: Text {
    id != own_id and db.profiles.row(id) is some(other) and reading(other.name) == reading(name)
  }

  db.profiles.all().keys().any(id => {
    id != own_id and db.profiles.get(id) is some(other) and reading(other.name) == reading(name)
  })
}

// Leaves out what a reader wouldn't tell two people apart by: case, spacing, joiners and the width
// or style of a letter. A Latin a and a Cyrillic one still differ.
fn reading(name: Str) -> Text {
  seen = unicode.split_where(unicode.nfkc(name), is_unseen).join("")
  unicode.name_key(unicode.words(seen).join(" "))
}

fn is_unseen(char: Char) -> Bool {
  unicode.is_default_ignorable(char) or not (unicode.is_printable(char) or char.is_space())
}
