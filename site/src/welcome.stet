// What a visitor sees: what the app is for, and the form to sign in or join.
import icons { Icon }
import ./sign_in { SignInForm }

pub view Welcome() {
  <main class="welcome">
    <div class="stack pitch">
      <p class="name"><Icon name={icons.heart_handshake}/>"Better Terms for Both"</p>
      <h1>"Agree on terms that suit the family and the nanny."</h1>
      <p class="lead">
        "You each say, in private, what matters to you. As you trade offers, we look for changes that you would both prefer."
      </p>
      <figure class="card example">
        <figcaption class="muted">"A trade might look like this"</figcaption>
        <p>
          <span>"Finish at 5:30 → " <b>"6:00 pm"</b></span>
          <span class="muted">"matters most to the family"</span>
        </p>
        <p>
          <span>"Vacation of 10 → " <b>"15 days"</b></span>
          <span class="muted">"matters most to the nanny"</span>
        </p>
        <span class="badge success"><Icon name={icons.sparkles}/>"Better for you both"</span>
      </figure>
    </div>
    <SignInForm/>
  </main>
}
