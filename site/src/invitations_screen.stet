// The organizer's list of who has joined, and who is still to be invited.
import fields
import icons { Icon }
import extra/data_table
import widgets/dialog
import widgets/menus { Menu, MenuItem }
import widgets/toasts
import ../../src/family
import ../../src/membership { Account, Standing }
import ./layout { Field, FormButtons, Shell }

// An organizer who hasn't taken their place yet has an account and no `place`.
data Entry { id: Text, place: Int?, name: Text, email: Text, status: Text }

Entry is fields.Fields

fn entry_for(place: Int?, name: Str, account: Account?) -> Entry {
  id: Text = if place is some(number) { "{number}" } else { account?.id else "" }
  Entry { id, place, name, email: account?.email else "", status: status_of(account?.standing) }
}

table status_of(standing: Standing?) -> Str {
  none            => "Not invited"
  some(:invited)  => "Invited"
  some(:joined)   => "Joined"
  some(:disabled) => "Disabled"
}

view InvitationsScreen() at "/invitations" in Shell {
  live accounts = await Server.membership.list()
  live everyone = await Server.family.everyone()
  live entries = @everyone
      .filter(it => not it.is_late or account_at(it.id) is not none)
      .map(it => entry_for(it.id, it.distinct_name, account_at(it.id)))
    + @accounts.filter(it => it.place is none).map(it => entry_for(none, "Not in the tree", it))
  live columns = [
    data_table.column("name", "Name", cell_class: "wrap"),
    data_table.column("email", "Email"),
    data_table.column("status", "Status", filter: true),
    data_table.actions_column("Actions", width: 100),
  ]
  live table = data_table.table(@entries, entry => entry.id, @columns, default_sort: "name")

  fn account_at(place: Int) -> Account? { @accounts.first_where(it => it.place == place) }

  <title>"Invitations"</title>
  <hgroup>
    <h1>"Invitations"</h1>
    <p>
      "Only the people whom you invite can sign in. Each is mailed a link to choose a password."
    </p>
  </hgroup>
  <data_table.DataTable table={@table} label="Invitations">
    view cell(entry, field) {
      account = @accounts.first_where(it => it.email == entry.email)
      match field {
        "status" => <span class="row">
          <span
            class="status"
            class.success={account?.standing == :joined}
            class.warning={account?.standing == :invited}
          >
            {entry.status}
          </span>
          if account?.role == :organizer { <span class="badge">"Organizer"</span> }
        </span>
        "actions" => {
          if account is some(theirs) {
            if not theirs.is_mine { <AccountMenu account={theirs} name={entry.name}/> }
          } else if entry.place is some(place) {
            <InviteButton place={place} name={entry.name}/>
          }
        }
        else => "{@table.cell_text(entry, field)}"
      }
    }
  </data_table.DataTable>
}

view InviteButton(place: Int, name: Str) {
  var is_open = false

  <button class="small" aria-label="Invite {name}" on.click={@is_open = true}>"Invite"</button>
  if @is_open {
    <dialog.Dialog aria-label="Invitation" on.close={@is_open = false}>
      <form
        on.submit={
          await Server.membership.invite(place, form)
          @is_open = false
        }
      >
        <h2>"Invite {name}"</h2>
        <p class="muted">
          "Whoever opens the link will read this person's news, so check the address."
        </p>
        <Field label="Their email" name="email" type="email" required autocomplete="off"/>
        <FormButtons submit="Send the invitation" on.cancel={@is_open = false}/>
      </form>
    </dialog.Dialog>
  }
}

view AccountMenu(account: Account, name: Str) {
  live id = account.id

  <Menu class="ghost icon small" aria-label="Manage {name}">
    view label() { <Icon name={icons.ellipsis}/> }
    match account.standing {
      :invited => {
        if account.place is some(place) {
          <MenuItem
            on.click={
              await Server.membership.invite(place, account.email)
              toasts.show("A new link is on its way to {name}.")
            }
          >
            "Send a new link"
          </MenuItem>
        }
        <MenuItem on.click={await Server.membership.remove(@id)}>
          "Withdraw the invitation"
        </MenuItem>
      }
      :joined => {
        if account.role is :organizer {
          <MenuItem on.click={await Server.membership.set_role(@id, :relative)}>
            "Stop being an organizer"
          </MenuItem>
        } else {
          <MenuItem on.click={await Server.membership.set_role(@id, :organizer)}>
            "Make an organizer"
          </MenuItem>
        }
        <MenuItem on.click={await Server.membership.set_disabled(@id, true)}>"Disable"</MenuItem>
      }
      :disabled => {
        <MenuItem on.click={await Server.membership.set_disabled(@id, false)}>"Enable"</MenuItem>
        <MenuItem on.click={await Server.membership.remove(@id)}>"Remove the account"</MenuItem>
      }
    }
  </Menu>
}
