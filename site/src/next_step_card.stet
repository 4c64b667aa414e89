// What a member should do next. It never names their recipient.
import icons { Icon }
import locale
import ../../src/membership
import ../../src/overview { Overview, Person }

pub view NextStepCard(exchange: Overview, you: Person) {
  <section class="card stack">
    if not you.is_drawn {
      <GetReady exchange_id={exchange.id} you={you}/>
    } else {
      <h2>
        if exchange.has_news { "There's news in your envelope" } else { "Names have been drawn" }
      </h2>
      <p class="muted">"Your envelope has the latest on who you're giving to."</p>
      <div class="row">
        <a
          class="button"
          class.primary={exchange.has_news}
          href="/exchanges/{exchange.id}?tab=envelope"
        >
          <Icon name={icons.mail}/>"Go to my envelope"
        </a>
        if exchange.has_unanswered_note {
          <a class="button" href="/exchanges/{exchange.id}?tab=wishes">
            <Icon name={icons.message_circle}/>"Read your giver's note"
          </a>
        }
      </div>

      // Only an earlier release's data can have a latecomer.
      if exchange.stage is :needs_repair(turnover) and not turnover.joined.is_empty() {
        <p class="latecomers">
          "{locale.list(turnover.joined)} joined late, so you may get a new name. "
          <a href="/exchanges/{exchange.id}?tab=exclusions">"Check your exclusions"</a>
          " before the draw is repaired."
        </p>
      }
    }
  </section>
}

view GetReady(exchange_id: Text, you: Person) {
  live is_ready = Server.membership.set_ready.pending_for(exchange_id)?.is_ready else you.is_ready

  <h2>"Get ready"</h2>
  <ol class="steps">
    <li><a href="/exchanges/{exchange_id}?tab=wishes">"Write your wish list"</a></li>
    <li><a href="/exchanges/{exchange_id}?tab=exclusions">"Name anyone you shouldn't draw"</a></li>
    <li>
      <label>
        <input
          type="checkbox"
          role="switch"
          checked={@is_ready}
          on.change={Server.membership.set_ready(exchange_id, checked)}
        />
        "I'm ready for the draw"
      </label>
    </li>
  </ol>
}
