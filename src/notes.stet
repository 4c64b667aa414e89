// Unsigned notes between a giver and their recipient.
//
// A conversation belongs to the recipient, and goes on unchanged when their giver changes. If it
// emptied after a dropout, they could tell who had drawn them. A note has no time for the same
// reason, since that would show who was awake.
import calls
import server/backend { Tx, User }
import server/private_rows { Private }
import ../share/limits { max_notes }
import ./access
import ./access { Viewer }
import ./news
import ./rows { Note }
import ./state { State }

pub type NoteText = rows.NoteText

pub data UnsignedNote { text: Text, is_yours: Bool }

export query with_giver(user: User, db: State, id: Text) -> List<UnsignedNote> {
  access.conversation(db, access.member(db, user, id), user.id)
}

export mutation send_to_giver(user: User, edit db: State, edit tx: Tx, id: Text, text: NoteText) {
  append(edit db, access.member(db, user, id), user.id, text)
  news.tell_giver(db, edit tx, id, user.id, :reply)
}

// `recipient_id` is whom the page was showing, so that a repair can't send this to someone else.
export mutation send_to_recipient(
  user: User,
  edit db: State,
  edit tx: Tx,
  id: Text,
  recipient_id: Text,
  text: NoteText,
) {
  append(edit db, access.giver_of(db, user, id, recipient_id), recipient_id, text)
  news.tell(db, edit tx, id, recipient_id, :note)
}

// Whether the viewer's giver had the last word.
pub fn awaits_reply(db: State, viewer: Viewer) -> Bool {
  access.conversation(db, viewer, viewer.id).last()?.is_yours == false
}

fn append(edit db: State, author: Viewer, recipient_id: Str, text: NoteText) {
  if access.conversation(db, author, recipient_id).count(note => note.is_yours) >= max_notes {
    fail calls.invalid("You've sent {max_notes} notes here, which is all that there's room for.")
  }

  number = db.notes.count_under((author.exchange_id, recipient_id))
  note = Private(author.exchange_id, Note { author_id: author.id, text })
  db.notes.insert((author.exchange_id, recipient_id, number), note)
}
