// What a visitor sees in place of any screen that needs an account.
import icons { Icon }
import ./sign_in { SignInForm }

pub view Welcome() {
  <main class="welcome">
    <div class="stack">
      <p class="wordmark"><Icon name={icons.zap}/>"Bijuli Desk"</p>
      <h2>"One turbine, shared by the whole village."</h2>
      <p>
        "Apply for power for your home, mill or workshop, and see at once which hours the line can carry. What you're offered is kept for you until you answer or the offer runs out."
      </p>
    </div>
    <SignInForm/>
    <svg viewBox="0 0 1200 200" preserveAspectRatio="none" aria-hidden="true">
      <path
        class="peaks"
        d="M0 200V120l110-50 70 35L300 20l90 70 60-30 110 65 130-95 80 55 70-25 120 70 100-85 140 75v80z"
      />
      <path class="hills" d="M0 200v-40q150-50 320-5t360-10 520 5v50z"/>
    </svg>
  </main>
}
