// What a visitor sees.
import icons { Icon }
import ./how_it_works { HowItWorks }
import ./sign_in { SignInForm }

pub view Welcome() {
  <main class="welcome">
    <hgroup>
      <p class="wordmark"><Icon name={icons.handshake}/>"Ask Them First"</p>
      <h1>"Introductions that are easy to say no to."</h1>
    </hgroup>
    <SignInForm/>
    <HowItWorks/>
  </main>
}
