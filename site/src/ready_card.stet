// What a member has to do before they're drawn.
import ../../src/membership
import ../../src/overview { Person }

pub view ReadyCard(exchange_id: Text, you: Person) {
  live is_ready = Server.membership.set_ready.pending_for(exchange_id)?.is_ready else you.is_ready

  <section class="card stack">
    <h2>"Get ready"</h2>
    <label>
      <input
        type="checkbox"
        role="switch"
        checked={@is_ready}
        on.change={Server.membership.set_ready(exchange_id, checked)}
      />
      "I'm ready for the draw"
    </label>
  </section>
}
