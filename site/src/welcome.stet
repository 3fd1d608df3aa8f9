// What a visitor sees.
import ./braid { Example }
import ./sign_in { SignInForm }

pub view Welcome() {
  <main class="welcome">
    <div class="stack">
      <h1>"Enough to " <em>"Argue"</em> " About"</h1>
      <p class="lede">
        "The best writers and art directors don't agree on everything. Rank a few ideas, and find the partner who disagrees with you just enough."
      </p>
      <Example mine={[0, 1, 2, 3, 4]} count={5} label="Two rankings of five ideas"/>
    </div>
    <SignInForm/>
  </main>
}
