// What a visitor sees.
import icons { Icon }
import ./sign_in { SignInForm }

pub view Welcome() {
  <main class="welcome">
    <div class="stack">
      <Icon name={icons.tram_front} class="emblem"/>
      <h1>"Ons and Offs"</h1>
      <p>
        "Count who gets on and off at each stop. We'll draw the load, spot what can't be right, and propose the smallest repair. Your own figures are always kept."
      </p>
    </div>
    <SignInForm/>
  </main>
}
