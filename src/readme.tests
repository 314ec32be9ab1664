// Follows README.md's example, step by step.
import test_tabs { BrowserTab, css, open_tab }
import server/scenarios { Checkpoint, checkpoint, wait }
import ./helpers/mailboxes { mail_to_each, mailed_code, only_mail_to }
import ./helpers/mensahs { signed_in, Who }
import ./helpers/screens { add_by_form, name_elder, sign_in_by_form }
import ./main { play }

test "a newcomer can share their first news as README.md says" with scenarios, test_tabs {
  set_time_limit(3m)
  play(() => {
    ama = signed_in("admin").open_tab("/")
    ama.click("Family")
    add_by_form(ama, "Add a person", "Ama Boateng", "female")
    ama.click("This is me")
    ama.click("Yes, I am")
    add_by_form(ama, "Add a parent", "Efua Owusu", "female")
    ama.click(css(".ties-parent a"))
    add_by_form(ama, "Add a child", "Kojo Owusu", "male")

    ama.click("Invitations")
    invitations = checkpoint()
    for who in [Who.efua, Who.kojo] {
      ama.click("Invite {who.full_name}")
      ama.type("Their email", "{who.name}@example.com")
      ama.click("Send the invitation")
    }

    (efua, kojo) = (accept_invitation(:efua, invitations), accept_invitation(:kojo, invitations))
    since = checkpoint()
    ama.click("News")
    ama.click("Share news")
    ama.type("Headline", "A girl!")
    ama.type("Message", "Both are well.")
    ama.type("Person for group 1", "Efua Owusu")
    name_elder(ama, :efua)
    ama.click("Send to the elders first")
    expect mail_to_each(since, [:efua, :kojo]) == [[:hear_first], []]
    expect kojo.is_visible("No news has reached you yet.")

    efua.click("A girl!")
    efua.click("I have heard this news")
    wait(1m)
    expect kojo.texts(css(".story h2, .story .name-tag small")) == ["your sister", "A girl!"]
    expect only_mail_to(since, :kojo).body
      .starts_with("Ama Boateng, your sister, has news for you.")
  })
}

// Opens their link in a browser of their own.
fn accept_invitation(who: Who, since: Checkpoint) -> BrowserTab {
  tab = open_tab("/reset#{mailed_code(who.name, since)}", browser: who.name)
  tab.type("Password", "a-password")
  tab.click("Set password")
  tab.click("Sign in with it")
  sign_in_by_form(tab, who.name, "a-password")
  tab
}
