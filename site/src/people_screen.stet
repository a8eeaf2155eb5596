// The chairmaker's list of accounts. For anyone else the query is refused, and they get the error
// page.
import avatar { Avatar }
import icons { Icon }
import widgets/dialog
import widgets/menus
import widgets/toasts
import ../../src/people { Person }
import ../../src/roles { Role }
import ./layout { Field, Shell }

view PeopleScreen() at "/people" in Shell {
  live everyone = await Server.people.list()

  <title>"People"</title>
  <header>
    <hgroup><h1>"People"</h1><p>"Only those whom you invite can see the workshop."</p></hgroup>
  </header>
  <div class="columns">
    <ul class="list wide people">
      for person in @everyone { <PersonRow person={person}/> }
    </ul>
    <div><InvitationForm/></div>
  </div>
}

const chairmaker_warning = "A chairmaker can change anyone's work, and can demote or disable you."

view InvitationForm() {
  <form
    class="card"
    on.submit={
      await Server.people.invite(form)
      form.reset()
      toasts.show("Their invitation is on its way.", kind: :success)
    }
  >
    <h2>"Invite someone"</h2>
    <Field label="Their name" name="name" required autocomplete="off"/>
    <Field label="Their email" name="email" type="email" required autocomplete="off"/>
    <label>
      "Their role"
      <select name="role">
        for role in Role.all key role { <option value={role}>{role.name}</option> }
      </select>
    </label>
    <small class="muted">{chairmaker_warning}</small>
    <button class="primary">"Invite"</button>
  </form>
}

view PersonRow(person: Person) {
  <li tabindex="-1">
    <Avatar name={person.name}/>
    <div>
      {person.name}
      <small>
        "{person.email} · {person.role.name}"
        if person.is_invited { ", invited" }
        if person.is_disabled { ", disabled" }
      </small>
    </div>
    if person.may_change { <PersonMenu person={person}/> }
  </li>
}

fn withdrawal_warning(chairmaker: Person) -> Text {
  "This withdraws every invitation from {chairmaker.name} that hasn't been accepted, and any whose sender is unknown."
}

view PersonMenu(person: Person) {
  action set_role(role: Role) {
    skip if running

    warning = if role is :chairmaker {
      Text(chairmaker_warning)
    } else {
      withdrawal_warning(person)
    }

    if await dialog.confirm("Make {person.name} a {role.name}?", warning) {
      await Server.people.set_role(person.id, role)
    }
  }

  action set_disabled(is_disabled: Bool) {
    skip if running

    if is_disabled and person.role is :chairmaker {
      if not await dialog.confirm("Disable {person.name}?", withdrawal_warning(person)) { return }
    }

    await Server.people.set_disabled(person.id, is_disabled)
  }

  <menus.Menu aria-label="Manage {person.name}" class="ghost icon">
    view label() { <Icon name={icons.ellipsis}/> }
    for role in Role.all if role != person.role {
      <menus.MenuItem on.click={set_role(role)}>"Make a {role.name}"</menus.MenuItem>
    }
    <menus.MenuItem on.click={set_disabled(not person.is_disabled)}>
      if person.is_disabled { "Enable" } else { "Disable" }
    </menus.MenuItem>
    if person.is_invited {
      <menus.MenuItem on.click={Server.people.withdraw(person.id)}>
        "Withdraw the invitation"
      </menus.MenuItem>
    }
  </menus.Menu>
}
