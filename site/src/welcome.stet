// What a visitor sees in place of any screen that needs an account.
import icons { Icon }
import ./layout { Brand }
import ./sign_in { SignInForm }

pub view Welcome() {
  <main class="front-door">
    <div class="wrapping-paper stack">
      <Brand/>
      <h1>"A gift draw that nobody can peek at."</h1>
      <ul class="promises">
        <li><Icon name={icons.scroll_text}/>"Write a wish list for whoever draws you."</li>
        <li><Icon name={icons.user_x}/>"Privately rule out anyone you shouldn't draw."</li>
        <li><Icon name={icons.eye_off}/>"See one name. Even the organizer sees only theirs."</li>
        <li><Icon name={icons.wrench}/>"If someone drops out, mend the draw and carry on."</li>
      </ul>
    </div>
    <SignInForm/>
  </main>
}
