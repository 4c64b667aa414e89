// Where the organizer runs an exchange again, once its gift day is over.
import editing { Draft }
import icons { Icon }
import router
import widgets/dialog
import ../../src/exchanges { Details }
import ../../src/overview { Overview }
import ../../src/reruns
import ./details { DetailsFields }

pub view RerunCard(exchange: Overview) {
  var is_open = false

  <section class="card stack">
    <h2>"Same again next time?"</h2>
    <p class="muted">
      "Start a new exchange that keeps everyone's names and exclusions. This one stays as it is."
    </p>
    <div><button on.click={@is_open = true}><Icon name={icons.repeat}/>"Run it again"</button></div>
  </section>
  if @is_open {
    <RerunForm exchange={exchange} on.close={@is_open = false}/>
  }
}

view RerunForm(exchange: Overview, on.close) {
  var draft = Draft<Details>.blank().preset((edit new) => {
    new.title.set(exchange.details.title)
    new.budget.set(exchange.details.budget)
    new.description.set(exchange.details.description)
  })

  var unticked_ids = List<Text>()
  live others = exchange.people.filter(person => not person.is_you)

  fn tick(id: Text, is_ticked: Bool) {
    if is_ticked { @unticked_ids.retain(other => other != id) } else { @unticked_ids.push(id) }
  }

  fn start(details: Details) {
    invited_ids = @others.map(person => person.id).filter(id => not @unticked_ids.has(id))
    id = await Server.reruns.start(exchange.id, details, invited_ids)
    router.push("/exchanges/{id}")
  }

  <dialog.Dialog aria-label="Run it again" on.close={on.close()}>
    <form edits={edit @draft} key={exchange.id} on.submit={await start(form)}>
      <h2>"Run it again"</h2>
      <DetailsFields details={edit @draft}/>
      if not @others.is_empty() {
        <fieldset class="to-invite">
          <legend>"Email an invitation to"</legend>
          for person in @others {
            <label>
              <input
                type="checkbox"
                checked={not @unticked_ids.has(person.id)}
                on.change={tick(person.id, checked)}
              />
              <span class="name">{person.name}</span>
            </label>
          }
        </fieldset>
      }
      <footer>
        <button type="button" on.click={on.close()}>"Cancel"</button>
        <button class="primary">"Create exchange"</button>
      </footer>
    </form>
  </dialog.Dialog>
}
