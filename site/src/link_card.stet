// The link that the organizer hands out.
import browser { window }
import icons { Icon }
import locale
import widgets/dialog
import widgets/toasts
import ../../src/invitations
import ../../src/overview { Overview }

pub view LinkCard(exchange: Overview) {
  live code = Server.invitations.code(exchange.id)
  var origin = ""
  live link = @code.map(it => "{@origin}/join/{it}") else ""

  task find_origin { @origin = window.origin }

  fn copy_link() {
    if await Clipboard.write(@link) {
      toasts.show("The link is copied.", kind: :success)
    } else {
      toasts.show("This browser won't copy it. Select the link and copy it.", kind: :warning)
    }
  }

  fn replace_link() {
    var detail = "The old link will stop working. Everyone who has joined stays in."
    waiting = exchange.invitees.filter(it => it.status is :waiting).map(it => it.name)
    if not waiting.is_empty() {
      detail.add(
        " It ends the invitation for {locale.list(waiting)}, so send them the new link yourself."
      )
    }

    is_sure =
      await dialog.confirm("Replace the invitation link?", detail: detail, accept: "Replace it")
    if is_sure { await Server.invitations.replace_code(exchange.id) }
  }

  <section class="card stack">
    if exchange.stage is not :gathering {
      <h2>"Closed to new people"</h2>
      <p class="muted">
        "To add someone, undo the draw first. This link only lets those who have left the draw come back before it's repaired. Anyone you removed needs a new one."
      </p>
    } else {
      <h2>"Invite people"</h2>
      <p class="muted">"Send this link to your group. Anyone who has it can join."</p>
    }
    <input aria-label="Invitation link" readonly value={@link}/>
    <div class="row">
      <button disabled={@code is none} on.click={await copy_link()}>
        <Icon name={icons.link}/>"Copy link"
      </button>
      <button class="ghost" on.click={await replace_link()}>"Replace this link"</button>
    </div>
  </section>
}
