// A parent's list of the family's accounts.
import avatar { Avatar }
import browser
import icons { Icon }
import widgets/dialog
import widgets/menus
import widgets/toasts
import ../../share/roles { Role }
import ../../share/words { PersonName }
import ../../src/family { Relative }
import ./layout { Field, Shell }

data Invitation { name: Text, code: Text }

view FamilyScreen() at "/family" in Shell {
  live everyone = await Server.family.list()
  var invitation: Invitation? = none

  <title>"Family"</title>
  <main class="flow">
    <header>
      <hgroup>
        <h1>"Family"</h1>
        <p>"Children are never given an adult's job. Parents also plan the work."</p>
      </hgroup>
    </header>
    <div class="with-aside">
      <ul class="list card relatives">
        for relative in @everyone {
          <RelativeRow relative={relative} on.link={@invitation = value}/>
        }
      </ul>
      <NewRelativeForm on.link={@invitation = value}/>
    </div>
  </main>
  if @invitation is some(invitation) {
    <LinkDialog invitation={invitation} on.close={@invitation = none}/>
  }
}

view NewRelativeForm(on.link: Invitation) {
  fn add(name: PersonName, role: Role) {
    code = await Server.family.add(name, role)
    await on.link(Invitation { name, code })
  }

  <form
    class="card"
    on.submit={
      await add(form)
      form.reset()
    }
  >
    <h2>"Add someone"</h2>
    <Field label="Their name" name="name" required autocomplete="off"/>
    <label>
      "Their role"
      <select name="role">
        for role in Role.all { <option value={role.name}>{role.label}</option> }
      </select>
    </label>
    <button class="primary">"Add to the family"</button>
  </form>
}

view RelativeRow(relative: Relative, on.link: Invitation) {
  <li>
    <Avatar name={relative.name}/>
    <div>{relative.name} <small>{relative.role.label}</small></div>
    if relative.is_locked_out {
      <span class="badge danger">"Locked out"</span>
    } else if relative.needs_password {
      <span class="badge warning">"Hasn't used their link"</span>
    }
    if relative.is_me {
      <span class="badge">"You"</span>
    } else {
      <RelativeMenu relative={relative} on.link={await on.link(value)}/>
    }
  </li>
}

view RelativeMenu(relative: Relative, on.link: Invitation) {
  fn make_new_link() {
    detail = "They'll be signed out, and their old password or link will stop working."
    if await dialog.confirm("Give {relative.name} a new link?", detail, accept: "Make a link") {
      code = await Server.family.new_link(relative.id)
      await on.link(Invitation { name: relative.name, code })
    }
  }

  <menus.Menu class="ghost icon" aria-label="Change {relative.name}">
    view label() { <Icon name={icons.ellipsis}/> }
    for role in Role.all {
      <menus.RadioItem
        checked={role == relative.role}
        on.click={await Server.family.set_role(relative.id, role)}
      >
        {role.label}
      </menus.RadioItem>
    }
    <hr/>
    <menus.MenuItem on.click={await make_new_link()}>"New sign-in link"</menus.MenuItem>
    <menus.MenuItem
      on.click={await Server.family.set_locked_out(relative.id, not relative.is_locked_out)}
    >
      if relative.is_locked_out { "Let back in" } else { "Lock out" }
    </menus.MenuItem>
    if relative.can_be_removed {
      <menus.MenuItem on.click={await Server.family.withdraw(relative.id)}>"Remove"</menus.MenuItem>
    }
  </menus.Menu>
}

view LinkDialog(invitation: Invitation, on.close) {
  path: Href = "/welcome?name={invitation.name}#{invitation.code}"
  link = "{window.origin}{path}"

  <dialog.AlertDialog aria-label="Sign-in link" on.close={on.close()}>
    <div class="stack">
      <h2>"{invitation.name}'s link"</h2>
      <p>
        "Send it to them, or open it on their device. It works once, within a week, and isn't shown again."
      </p>
      <code class="link-text">{link}</code>
      <div class="row">
        <button class="primary" on.click={await copy_link(link)}>"Copy the link"</button>
        <button on.click={on.close()}>"Close"</button>
      </div>
    </div>
  </dialog.AlertDialog>
}

fn copy_link(link: Str) {
  if await Clipboard.write(link) {
    toasts.show("Copied.", kind: :success)
  } else {
    toasts.show(
      "This browser wouldn't copy it. Select the link and copy it by hand.",
      kind: :warning,
    )
  }
}
