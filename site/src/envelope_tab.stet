// The only place that shows a giver their recipient, so the other tabs are safe to show to others.
import calls { CallError }
import icons { Icon }
import ../../src/giving { Progress, Recipient }
import ../../src/overview { Overview }
import ./conversations
import ./layout { Loading }
import ./wish_text { WishText }

pub view EnvelopeTab(exchange: Overview) {
  live envelope = Server.giving.envelope(exchange.id)

  match @envelope {
    none => <Loading failure={@envelope.failure}/>
    some(:empty) => <NoRecipient title="No name yet">
      "Your envelope will arrive here when {exchange.organizer_name} next runs the draw."
    </NoRecipient>
    some(:dropped_out(name)) => <NoRecipient title="{name} has dropped out">
      "Hold off on shopping. You'll get a new name when {exchange.organizer_name} repairs the draw."
    </NoRecipient>
    some(:sealed(replaces)) => <Sealed exchange_id={exchange.id} replaces={replaces}/>
    some(:opened(recipient)) => <Opened
      key={recipient.id}
      exchange_id={exchange.id}
      recipient={recipient}
    />
  }
}

view NoRecipient(title: Str, children: view()) {
  <div class="card placeholder">
    <Icon name={icons.hourglass}/>
    <h2>{title}</h2>
    <p>children()</p>
  </div>
}

view Sealed(exchange_id: Text, replaces: Text?) {
  <div class="card placeholder">
    if replaces is some(name) {
      <div class="alert warning">"The draw has changed. You're no longer giving to {name}."</div>
    }
    <h2>"For your eyes only"</h2>
    <p>"Check that nobody is looking over your shoulder."</p>
    <button class="plain envelope" on.click={await Server.giving.open_envelope(exchange_id)}>
      <span class="seal"><Icon name={icons.gift}/></span>
      <span class="caption">"Open my envelope"</span>
    </button>
  </div>
}

view Opened(exchange_id: Text, recipient: Recipient) {
  <div class="two-columns">
    <div class="stack">
      <div class="gift-tag">
        <p class="eyebrow">"You're giving to"</p>
        <h2>{recipient.name}</h2>
      </div>
      <TheirWishes recipient={recipient}/>
    </div>
    <div class="stack">
      <ProgressCard exchange_id={exchange_id} recipient={recipient}/>
      <conversations.WithRecipient exchange_id={exchange_id} recipient={recipient}/>
    </div>
  </div>
}

view TheirWishes(recipient: Recipient) {
  <section class="card stack">
    <h2>"{recipient.name} would like"</h2>
    if recipient.wishes.is_empty() {
      <p class="empty">"No wishes yet. They'll show here as soon as they're added."</p>
    } else {
      <ul class="list">
        for wish in recipient.wishes { <li><WishText wish={wish.details}/></li> }
      </ul>
    }
  </section>
}

table progress_label(progress: Progress) -> Str {
  :looking => "Still looking"
  :bought  => "Got it"
  :wrapped => "Wrapped"
}

// A button that awaited this itself would ignore another press until the reply came. It's outside
// the card, since a repair can take that away before the press is refused.
action save_mark(exchange_id: Text, recipient_id: Text, progress: Progress) {
  restart if running for exchange_id

  await Server.giving.set_progress(exchange_id, recipient_id, progress) catch error {
    outcome = if error.kind is :uncertain { "may not have been saved" } else { "wasn't saved" }
    fail CallError { ..error, message: "Your mark {outcome}. {error.message}" }
  }
}

view ProgressCard(exchange_id: Text, recipient: Recipient) {
  live chosen = match Server.giving.set_progress.pending_for(exchange_id) {
    some(press) if press.recipient_id == recipient.id => press.progress
    else => recipient.progress
  }

  <section class="card stack">
    <hgroup>
      <h2>"Your gift"</h2>
      <p>
        "Only you see this. Marking your gift “Got it” or “Wrapped” helps you keep this name if the draw is repaired, though it may still have to change."
      </p>
    </hgroup>
    <div class="segmented" role="group" aria-label="Your gift">
      for progress in Progress.all {
        <button
          aria-pressed={progress == @chosen}
          on.click={save_mark(exchange_id, recipient.id, progress)}
        >
          {progress_label(progress)}
        </button>
      }
    </div>
  </section>
}
