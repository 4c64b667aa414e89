// The organizer's controls for the draw.
import calls
import icons { Icon }
import locale
import widgets/dialog
import ../../src/draws { Roster, Turnover }
import ../../src/overview { Overview }

pub view DrawCard(exchange: Overview) {
  <section class="card stack">
    match exchange.stage {
      :gathering => <FirstDraw exchange={exchange}/>
      :drawn => <hgroup>
        <h2>"Everyone has a recipient"</h2>
        <p>"If someone drops out, you can repair the draw here."</p>
      </hgroup>
      :needs_repair(turnover) => <Repair exchange={exchange} turnover={turnover}/>
    }
    <p class="aside">
      <Icon name={icons.eye_off}/>
      "You run the draw, but you can't see anyone else's recipient or exclusions."
    </p>
    if exchange.stage is not :gathering { <UndoButton roster={exchange.roster}/> }
  </section>
}

view FirstDraw(exchange: Overview) {
  live ready_count = exchange.people.count(person => person.is_ready)

  <h2>"The draw"</h2>
  if exchange.people.size < 2 {
    <p class="muted">"You can draw names once at least two people have joined."</p>
  } else {
    <label>
      "{@ready_count} of {exchange.people.size} ready"
      <progress value={@ready_count} max={exchange.people.size}></progress>
    </label>
  }
  <RunButton exchange={exchange} label="Draw names" accept="Draw now"/>
}

view Repair(exchange: Overview, turnover: Turnover) {
  <h2>"The draw needs a repair"</h2>
  <ul class="facts turnover">
    if not turnover.left.is_empty() {
      <li><Icon name={icons.user_minus}/>"Dropped out: {locale.list(turnover.left)}"</li>
    }

    // Only an earlier release's data can have a latecomer.
    if not turnover.joined.is_empty() {
      <li><Icon name={icons.user_plus}/>"Joined late: {locale.list(turnover.joined)}"</li>
    }
  </ul>
  if exchange.people.size < 2 {
    <p>"There aren't enough people left. A draw needs at least two."</p>
  } else {
    <p>
      "A repair changes as few pairs as it can, and spares those who have bought their gift where it can. Only the givers who get a new name are told."
    </p>
  }
  <RunButton exchange={exchange} label="Repair the draw" accept="Repair now"/>
}

view UndoButton(roster: Roster) {
  live decision = calls.deciding_on(roster)

  fn undo() {
    is_sure = await dialog.confirm(
      "Undo the whole draw?",
      detail: "Everyone loses their recipient, even if they've bought a gift. The pairs can't be brought back.",
      accept: "Undo it",
      is_destructive: true,
    )
    if is_sure { await Server.draws.undo(@decision.seen) }
  }

  <div><button class="link" on.click={await undo()}>"Undo the draw"</button></div>
}

// This is a form so that a refusal, such as that no draw is possible, stays beside the button.
view RunButton(exchange: Overview, label: Text, accept: Text) {
  live decision = calls.deciding_on(exchange.roster)

  <form
    on.submit={
      question = "{label} for these {exchange.people.size} people?"
      if await dialog.confirm(question, detail: cautions(exchange).join(" "), accept: accept) {
        await Server.draws.run(@decision.seen)
      }
    }
  >
    <button class="primary" disabled={exchange.people.size < 2}>
      <Icon name={icons.shuffle}/>{label}
    </button>
  </form>
}

fn cautions(exchange: Overview) -> List<Text> {
  var found = List<Text>()
  if exchange.stage is :gathering {
    found.push("Nobody can be added afterward without undoing the draw.")
    silent = exchange.invitees.filter(it => it.status is not :declined).map(it => it.name)
    if not silent.is_empty() {
      verb = if silent.size == 1 { "hasn't" } else { "haven't" }
      found.push("{locale.list(silent)} {verb} answered, and would be shut out.")
    }
  }

  if exchange.stage is :needs_repair(turnover) and not turnover.left.is_empty() {
    found.push("{locale.list(turnover.left)} can't come back afterward, unless you undo the draw.")
  }

  unready = exchange.people.count(person => not person.is_ready and not person.is_drawn)
  if unready > 0 {
    who = unready.with_noun("person hasn't", "people haven't")
    found.push("{who} said that they're ready, and may still want to exclude someone.")
  }

  // Only an earlier release's data can have a latecomer.
  if exchange.stage is :needs_repair(turnover) and not turnover.joined.is_empty() {
    found.push("Give the others time to exclude {locale.list(turnover.joined)} if they need to.")
  }

  if exchange.people.size < 4 {
    found.push("With fewer than four people, everyone can work out who has whom.")
  } else if exchange.people.size == 4 and exchange.avoids_repeats {
    found.push("With four people, anyone who remembers last time's pairs may work out the rest.")
  }

  found
}
