// What a visitor sees.
import icons { Icon }
import ../../share/scale { budget }
import ../../src/club
import ./sign_in { SignInForm }

pub view Welcome() {
  live about = Server.club.about()

  <main class="welcome">
    <div class="pitch">
      <p class="club">{@about?.name else ""}</p>
      <h1>"What should we fix first?"</h1>
      <ol>
        <li><Icon name={icons.star}/>"Rate the things that you use."</li>
        <li><Icon name={icons.coins}/>"Spend {budget} points on what matters."</li>
        <li><Icon name={icons.wrench}/>"See what tops the repair list."</li>
      </ol>
    </div>
    <SignInForm may_join={@about?.anyone_may_join else false}/>
  </main>
}
