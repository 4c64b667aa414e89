// The two ends of the unsigned notes between a giver and their recipient.
import ../../src/giving { Recipient }
import ../../src/notes { NoteText, UnsignedNote }

pub view WithRecipient(exchange_id: Text, recipient: Recipient) {
  <section class="card stack">
    <hgroup>
      <h2>"Ask {recipient.name} something"</h2>
      <p>"They won't be told who is asking."</p>
    </hgroup>
    <Conversation
      so_far={recipient.notes}
      other={recipient.name}
      on.send={await Server.notes.send_to_recipient(exchange_id, recipient.id, value)}
    />
  </section>
}

pub view WithGiver(exchange_id: Text) {
  live so_far = Server.notes.with_giver(exchange_id)

  <section class="card stack">
    <hgroup>
      <h2>"Notes with your secret giver"</h2>
      <p>"Whoever is giving to you can read what you write here."</p>
    </hgroup>
    <Conversation
      so_far={@so_far else []}
      other="Your giver"
      on.send={await Server.notes.send_to_giver(exchange_id, value)}
    />
  </section>
}

view Conversation(so_far: List<UnsignedNote>, other: Text, on.send: NoteText) {
  fn send(text: NoteText) { await on.send(text) }

  if not so_far.is_empty() {
    <div class="notes" role="log">
      for i, note in so_far key i {
        <div class="note" class.theirs={not note.is_yours}>
          <small>
            if note.is_yours { "You" } else { {other} }
          </small>
          <p>{note.text}</p>
        </div>
      }
    </div>
  }
  <form
    class="row"
    data-never-store=""
    on.submit={
      await send(form)
      form.reset()
    }
  >
    <div>
      <input
        name="text"
        aria-label="Your note"
        placeholder="Write a note"
        autocomplete="off"
        required
      />
    </div>
    <button>"Send"</button>
  </form>
}
