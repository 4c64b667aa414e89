// The less common things to do with an exchange.
import calls
import editing { Draft }
import icons { Icon }
import router
import widgets/dialog
import widgets/menus
import ../../src/exchanges
import ../../src/invitations
import ../../src/membership
import ../../src/overview { Overview, Person }
import ./details { DetailsFields }
import ./way_back { way_back }

pub view ExchangeMenu(exchange: Overview) {
  live decision = calls.deciding_on(exchange.roster)
  var is_editing = false

  fn drop_out(you: Person) {
    how = if exchange.is_organizer {
      "You'll still be the organizer. You can take part again"
    } else {
      "You can come back with the invitation link"
    }

    is_sure = await dialog.confirm(
      "Drop out of {exchange.details.title}?",
      detail: "You won't give or receive a gift. {way_back(exchange, you, how)}",
      accept: "Yes, drop out",
      is_destructive: true,
    )
    if not is_sure { return }
    await Server.membership.leave(exchange.id)
    if not exchange.is_organizer { router.replace("/") }
  }

  fn take_part() {
    code = await Server.invitations.code(exchange.id)
    router.push("/join/{code}")
  }

  fn delete() {
    is_sure = await dialog.confirm(
      "Delete {exchange.details.title}?",
      detail: "The draw, and everyone's wishes and notes, will be gone for good. Nobody is emailed, so tell the group yourself.",
      accept: "Delete it",
      is_destructive: true,
    )
    if not is_sure { return }
    await Server.exchanges.delete(@decision.seen)
    router.replace("/")
  }

  <menus.Menu class="ghost small" aria-label="Exchange options">
    view label() { <Icon name={icons.settings}/>"Options" }
    if exchange.is_organizer {
      <menus.MenuItem on.click={@is_editing = true}>"Edit details"</menus.MenuItem>
    }
    if exchange.people.first_where(person => person.is_you) is some(you) {
      <menus.MenuItem on.click={await drop_out(you)}>"Drop out"</menus.MenuItem>
    } else if exchange.is_open_to_you {
      <menus.MenuItem on.click={await take_part()}>"Take part"</menus.MenuItem>
    }
    if exchange.is_organizer {
      <menus.MenuItem on.click={await delete()}>"Delete the exchange"</menus.MenuItem>
    }
  </menus.Menu>
  if @is_editing {
    <DetailsEditor exchange={exchange} on.close={@is_editing = false}/>
  }
}

view DetailsEditor(exchange: Overview, on.close) {
  var draft = Draft.of(exchange.details)

  <dialog.Dialog aria-label="Edit details" on.close={on.close()}>
    <form
      edits={edit @draft}
      key={exchange.id}
      on.submit={
        await Server.exchanges.update(exchange.id, form)
        on.close()
      }
    >
      <h2>"Edit details"</h2>
      <DetailsFields details={edit @draft}/>
      <footer>
        <button type="button" on.click={on.close()}>"Cancel"</button>
        <button class="primary">"Save"</button>
      </footer>
    </form>
  </dialog.Dialog>
}
