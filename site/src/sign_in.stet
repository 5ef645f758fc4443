// Signing in, which loads the page afresh at the same address.
import icons { Icon }
import ../../src/account
import ./layout { Field }

pub view SignInForm() {
  <div class="card stack sign-in">
    <hgroup>
      <Icon name={icons.battery_low}/>
      <h1>"Minutes of Battery Left"</h1>
      <p>"When the power fails on site, shut the server room down in order, and in time."</p>
    </hgroup>
    <form on.submit={await Server.account.sign_in(form)}>
      <Field label="Email" name="email" type="email" required autocomplete="username"/>
      <Field
        label="Password"
        name="password"
        type="password"
        required
        autocomplete="current-password"
      />
      <button class="primary">"Sign in"</button>
      // This loads a new page, so that SignInAgain doesn't stay over it.
      <a href="/forgot-password" rel="external">"Forgot your password?"</a>
    </form>
    <p class="muted">"No account? Ask an administrator to invite you."</p>
  </div>
}

// For a session that ends while a screen is open. The same member signs in with no reload.
pub view SignInAgain() {
  // Escape does nothing, since there's no screen to go back to.
  <dialog aria-label="Sign in again" class="sign-in-again" on.cancel={}>
    <p>"Your session has ended."</p>
    <SignInForm/>
  </dialog>
}
