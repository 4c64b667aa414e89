// The organizer's controls for the draw.
import calls
import icons { Icon }
import widgets/dialog
import ../../src/draws
import ../../src/overview { Overview }

pub view DrawCard(exchange: Overview) {
  <section class="card stack">
    match exchange.stage {
      :gathering => <FirstDraw exchange={exchange}/>
      :drawn => <h2>"Everyone has a recipient"</h2>
    }
    <p class="aside">
      <Icon name={icons.eye_off}/>
      "You run the draw, but you can't see anyone else's recipient or exclusions."
    </p>
  </section>
}

view FirstDraw(exchange: Overview) {
  live ready_count = exchange.people.count(person => person.is_ready)

  <h2>"The draw"</h2>
  if exchange.people.size < 2 {
    <p class="muted">"You can draw names once at least two people have joined."</p>
  } else {
    <label>
      "{@ready_count} of {exchange.people.size} ready"
      <progress value={@ready_count} max={exchange.people.size}></progress>
    </label>
  }
  <RunButton exchange={exchange} label="Draw names" accept="Draw now"/>
}

// This is a form so that a refusal, such as that no draw is possible, stays beside the button.
view RunButton(exchange: Overview, label: Text, accept: Text) {
  live decision = calls.deciding_on(exchange.roster)

  <form
    on.submit={
      question = "{label} for these {exchange.people.size} people?"
      if await dialog.confirm(question, detail: cautions(exchange).join(" "), accept: accept) {
        await Server.draws.run(@decision.seen)
      }
    }
  >
    <button class="primary" disabled={exchange.people.size < 2}>
      <Icon name={icons.shuffle}/>{label}
    </button>
  </form>
}

fn cautions(exchange: Overview) -> List<Text> {
  var found = List<Text>()
  unready = exchange.people.count(person => not person.is_ready)
  if unready > 0 {
    who = unready.with_noun("person hasn't", "people haven't")
    found.push("{who} said that they're ready, and may still want to exclude someone.")
  }

  if exchange.people.size < 4 {
    found.push("With fewer than four people, everyone can work out who has whom.")
  }

  found
}
