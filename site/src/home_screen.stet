// The first screen lists the exchanges that someone is in.
import icons { Icon }
import widgets/dialog
import ../../src/invitees { OpenInvitation }
import ../../src/overview { Overview }
import ./details { Facts }
import ./layout { Shell }
import ./today

view Home() at "/" in Shell {
  live all = await Server.overview.mine()
  live invitations = await Server.invitees.mine()
  live upcoming = @all.filter(exchange => exchange.details.day >= today.date)
  live past = @all.filter(exchange => exchange.details.day < today.date).reversed()

  <header class="heading">
    <h1>"Your exchanges"</h1>
    <a class="button primary" href="/new"><Icon name={icons.plus}/>"New exchange"</a>
  </header>
  if not @invitations.is_empty() {
    <div class="parcels invitations">
      for invitation in @invitations { <InvitationCard invitation={invitation}/> }
    </div>
  }
  if @upcoming.is_empty() and @invitations.is_empty() {
    <div class="card placeholder">
      <Icon name={icons.gift}/>
      <h2>
        if @past.is_empty() { "No exchanges yet" } else { "Nothing coming up" }
      </h2>
      <p>
        "Set one up for your family or office. If you've been invited, open the link you were sent."
      </p>
    </div>
  } else if not @upcoming.is_empty() {
    <div class="parcels upcoming">
      for exchange in @upcoming { <ExchangeCard exchange={exchange}/> }
    </div>
  }
  if not @past.is_empty() {
    <h2>"Past exchanges"</h2>
    <div class="parcels past">
      for exchange in @past { <ExchangeCard exchange={exchange}/> }
    </div>
  }
}

view InvitationCard(invitation: OpenInvitation) {
  fn decline() {
    is_sure = await dialog.confirm(
      "Decline {invitation.details.title}?",
      detail: "The invitation will go, and {invitation.organizer_name} will see that you declined.",
      accept: "Yes, decline",
    )
    if is_sure { await Server.invitees.decline(invitation.code) }
  }

  <section class="card parcel" aria-label="Invitation to {invitation.details.title}">
    <h3>{invitation.details.title}</h3>
    <Facts details={invitation.details}/>
    <p class="muted">
      "{invitation.headcount.with_noun("person", "people")} so far · {invitation.organizer_name} invites you"
    </p>
    <div class="row">
      <a class="button primary" href="/join/{invitation.code}">"Join"</a>
      <button on.click={await decline()}>"Decline"</button>
    </div>
  </section>
}

view ExchangeCard(exchange: Overview) {
  <a class="card parcel" href="/exchanges/{exchange.id}">
    <h3>{exchange.details.title}</h3>
    <Facts details={exchange.details}/>
    <p class="muted">
      "{exchange.people.size.with_noun("person", "people")} · Organized by "
      if exchange.is_organizer { "you" } else { {exchange.organizer_name} }
    </p>
    <div><StageBadge exchange={exchange}/></div>
  </a>
}

view StageBadge(exchange: Overview) {
  match exchange.stage {
    _ if exchange.has_news => <span class="badge primary">"Your envelope is waiting"</span>
    :gathering => <span class="badge">"Not drawn yet"</span>
    :drawn => <span class="badge success">"Names drawn"</span>
    :needs_repair(_) => <span class="badge warning">"Waiting for a repair"</span>
  }
}
