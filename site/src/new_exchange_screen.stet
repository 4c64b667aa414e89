// Setting up an exchange.
import editing { Draft }
import router
import ../../src/exchanges { Details }
import ./details { DetailsFields }
import ./layout { Shell }

view NewExchange() at "/new" in Shell {
  var draft = Draft<Details>.blank()

  <title>"New exchange"</title>
  <form
    class="card lone-form"
    edits={edit @draft}
    key={1}
    on.submit={
      id = await Server.exchanges.create(form)
      router.push("/exchanges/{id}")
    }
  >
    <hgroup>
      <h1>"New exchange"</h1>
      <p>"You'll be its organizer, and get a link to invite the others."</p>
    </hgroup>
    <DetailsFields details={edit @draft}/>
    <footer>
      <button type="button" on.click={router.push("/")}>"Cancel"</button>
      <button class="primary">"Create exchange"</button>
    </footer>
  </form>
}
