// Signing in, and the link with which someone chooses their password. Either one loads the page
// afresh.
import router
import ../../src/account
import ./layout { Field, Layout }
import ./sunrise { Sunrise }

pub view SignInForm() {
  live is_home_empty = Server.account.is_home_empty()

  <div class="card stack sign-in">
    <h2>"Welcome home"</h2>
    if @is_home_empty == true {
      <p class="alert">
        "Nobody lives here yet. To add the first parent, start the server with ADMIN_NAME and ADMIN_PASSWORD set."
      </p>
    }
    <form on.submit={await Server.account.sign_in(form)}>
      <Field label="Name" name="name" required autocomplete="username"/>
      <Field
        label="Password"
        name="password"
        type="password"
        required
        autocomplete="current-password"
      />
      <button class="primary">"Sign in"</button>
    </form>
    <small class="muted">"No password? Ask a parent for a link."</small>
  </div>
}

// The link is /welcome?name=NAME#CODE. A browser doesn't send what follows the # to any server, so
// the code stays out of access logs.
view Welcome(name: Text = "") at "/welcome" in Layout {
  action start(password: Text) {
    skip if running

    await Server.account.choose_password(router.fragment(), password)
    router.replace("/")
    await Server.account.sign_in(name, password)
  }

  <title>"Welcome"</title>
  <Doorstep>
    <form class="card sign-in" on.submit={start(form)}>
      <h2>"Welcome, {name}"</h2>
      <p class="muted">"Next time, sign in with that name and this password."</p>
      <Field
        label="Choose a password"
        name="password"
        type="password"
        required
        autocomplete="new-password"
      />
      <button class="primary">"Start cleaning"</button>
      <small class="muted">"Already chosen a password? " <a href="/">"Sign in"</a></small>
    </form>
  </Doorstep>
}

// What a visitor sees, around a form.
pub view Doorstep(children: view()) {
  <main class="doorstep">
    <div class="stack">
      <Sunrise percent={100}/>
      <h1>"Year-End Cleaning Guide"</h1>
      <p class="muted">
        "The whole home, clean before the New Year. Everyone gets their next job in the right order, so nobody mops a floor before the shelves are dusted."
      </p>
    </div>
    children()
  </main>
}

// For a session that ends while a screen is open. The same person signs in with no reload.
pub view SignInAgain() {
  // Escape does nothing, since there's no screen to go back to.
  <dialog aria-label="Sign in again" class="sign-in-again" on.cancel={}>
    <SignInForm/>

    // This follows the form so that it doesn't get the focus, where a typed space would press it.
    <div class="row">
      <p>"Your session has ended."</p>
      <button class="end" on.click={Nav.reload()}>"Continue as a visitor"</button>
    </div>
  </dialog>
}
