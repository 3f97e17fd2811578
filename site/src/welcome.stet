// What a visitor sees in place of any screen.
import ./sign_in { SignInForm }

pub view Welcome() {
  <main class="welcome">
    <div class="stack">
      // A heap, built from wet and dry layers in turn.
      <svg viewBox="0 0 200 104" aria-hidden="true">
        <path class="soil" d="M4 102Q18 96 30 82H170Q182 96 196 102Z"/>
        <path class="dry" d="M33 78 46 60H154L167 78Z"/>
        <path class="soil" d="M49 56Q56 47 64 41H136Q144 47 151 56Z"/>
        <path class="dry" d="M70 37Q100 20 130 37Z"/>
        <path class="sprout" d="M100 26Q82 26 81 9Q98 9 100 24Q101 3 122 3Q121 25 100 26Z"/>
      </svg>
      <h1>"Balanced Compost Deliveries"</h1>
      <p class="muted">
        "Food scraps need dry material to compost well. Offer a load, see which pile can take it, and bring it once it's accepted."
      </p>
    </div>
    <SignInForm/>
  </main>
}
