// Those whom the organizer invited, and who haven't joined.
import avatar { Avatar }
import ../../src/invitees { Invitee }

pub view InviteesCard(invitees: List<Invitee>) {
  <section class="card stack">
    <hgroup><h2>"Invited"</h2><p>"Only you see this list."</p></hgroup>
    <ul class="list invitees">
      for invitee in invitees {
        <li>
          <Avatar name={invitee.name}/>
          <div>
            <span class="name">{invitee.name}</span>
            if invitee.status is :lapsed { <small>"Invitation ended"</small> }
          </div>
          <span class="badge" class.warning={invitee.status is :waiting}>
            if invitee.status is :declined { "Declined" } else { "No answer" }
          </span>
        </li>
      }
    </ul>
  </section>
}
