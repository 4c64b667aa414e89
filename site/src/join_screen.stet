// What an exchange's link opens. A visitor signs in or signs up here, and then joins.
import router
import ../../share/wording { too_late_to_join }
import ../../src/invitations
import ./details { Facts }
import ./layout { Brand, Field, Layout }
import ./sign_in { SignInForm }

view JoinScreen(code: Text) at "/join/{code}" in Layout {
  live preview = await Server.invitations.preview(code)
  live is_closed = @preview.is_drawn and @preview.guest is :visitor | :outsider

  <title>
    {if @is_closed { @preview.details.title } else { "Join {@preview.details.title}" }}
  </title>
  <main class="front-door">
    <div class="wrapping-paper stack">
      <Brand/>
      <div>
        <p class="eyebrow">
          if @is_closed {
            "Organized by {@preview.organizer_name}"
          } else {
            "{@preview.organizer_name} invites you to"
          }
        </p>
        <h1>{@preview.details.title}</h1>
      </div>
      <Facts details={@preview.details}/>
      if not @preview.details.description.is_blank() {
        <p class="description">{@preview.details.description}</p>
      }
      <p>
        {@preview.headcount.with_noun("person", "people")}
        if @preview.is_drawn { " taking part" } else { " so far" }
      </p>
    </div>
    match @preview.guest {
      :visitor => <div class="stack sign-in">
        if @is_closed {
          <p class="alert warning">
            "{too_late_to_join(@preview.organizer_name)} If you're already in the draw, sign in."
          </p>
        }
        <SignInForm/>
      </div>
      :outsider => <div class="card stack sign-in">
        <h2>"It's too late to join"</h2>
        <p>{too_late_to_join(@preview.organizer_name)}</p>
        <a class="button" href="/">"Go to your exchanges"</a>
      </div>
      :newcomer(name) => <AcceptForm code={code} name={name}/>
      :member(exchange_id) => <div class="card stack sign-in">
        <h2>"You're already in"</h2>
        <a class="button primary" href="/exchanges/{exchange_id}">"Open the exchange"</a>
      </div>
    }
  </main>
}

view AcceptForm(code: Text, name: Text) {
  // allow(unchecked-edit): The account's name is only a suggestion, and isn't replaced.
  <form
    class="card sign-in"
    on.submit={
      id = await Server.invitations.accept(code, form)
      router.replace("/exchanges/{id}")
    }
  >
    <h2>"Count me in"</h2>
    <Field label="What does this group call you?" name="name" value={name} required/>
    <button class="primary">"Join the exchange"</button>
  </form>
}
