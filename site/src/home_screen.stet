// The first screen lists the exchanges that someone is in.
import icons { Icon }
import ../../src/exchanges { Summary }
import ./details { Facts, local_today }
import ./layout { Shell }

view Home() at "/" in Shell {
  live all = await Server.exchanges.mine()
  var today = local_today()
  live upcoming = @all.filter(summary => summary.details.day >= @today)
  live past = @all.filter(summary => summary.details.day < @today).reversed()

  <header class="heading">
    <h1>"Your exchanges"</h1>
    <a class="button primary" href="/new"><Icon name={icons.plus}/>"New exchange"</a>
  </header>
  if @upcoming.is_empty() {
    <div class="card placeholder">
      <Icon name={icons.gift}/>
      <h2>
        if @past.is_empty() { "No exchanges yet" } else { "Nothing coming up" }
      </h2>
      <p>
        "Set one up for your family or office. If you've been invited, open the link you were sent."
      </p>
    </div>
  } else {
    <div class="parcels upcoming">
      for summary in @upcoming { <ExchangeCard summary={summary}/> }
    </div>
  }
  if not @past.is_empty() {
    <h2>"Past exchanges"</h2>
    <div class="parcels past">
      for summary in @past { <ExchangeCard summary={summary}/> }
    </div>
  }
}

view ExchangeCard(summary: Summary) {
  <div class="card parcel">
    <h3>{summary.details.title}</h3>
    <Facts details={summary.details}/>
  </div>
}
