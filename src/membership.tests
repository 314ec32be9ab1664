import calls { Seen }
import test_tabs { css }
import server/scenarios { anonymous, checkpoint }
import ./account
import ./helpers/mailboxes { mailed_code }
import ./helpers/mensahs { invited, organized, signed_in, Who }
import ./main { play }
import ./recording { Details }
import ./reset

test "an organizer invites someone, makes them an organizer, and disables them"
    with scenarios, test_tabs {
  play(() => {
    (tab, since) = (organized().open_tab("/invitations"), checkpoint())
    expect tab.count(css("tbody tr")) == 13  // everyone but the late Kwabena
    tab.click("Invite Ama Boateng")
    tab.type("Their email", "ama@example.com")
    tab.click("Send the invitation")
    expect tab.count(css("tbody .status", text: "Invited")) == 1
    anonymous().send(Server.reset.set_password(mailed_code("ama", since), "a-password"))

    ama = signed_in("ama")
    expect ama.send(Server.account.me()).name == "Ama Boateng"
    expect ama.send(Server.membership.list()) fails e and e.kind is :forbidden
    tab.reload()
    tab.click("Manage Ama Boateng")
    tab.click("Make an organizer")
    expect ama.send(Server.membership.list()).size == 2
    tab.click("Manage Ama Boateng")
    tab.click("Disable")
    expect ama.send(Server.account.me()) fails e and e.kind is :signed_out
  })
}

test "a living person has one account, and an account has one place" with scenarios {
  play(() => {
    abena = organized()
    _ = invited(abena, :ama)
    expect abena.send(Server.membership.invite(Who.ama.id(), "other@example.com")) fails e
      and e.message == "Ama Boateng already has an account."
    expect abena.send(Server.membership.invite(Who.kwabena.id(), "other@example.com")) fails e
      and e.message == "Kwabena Mensah has passed on."
    expect abena.send(Server.membership.take_place(Who.akosua.id())) fails e
      and e.message == "That account already belongs to Abena Mensah."
    removing = Server.recording.remove_person(Who.ama.id(), Seen.of(Details(Who.ama.person())))
    expect abena.send(removing) fails e and e.message.contains("has an account")
    expect abena.send(Server.membership.list()).size == 2
  })
}

test "an account is only removed once it's disabled, and that frees its place" with scenarios {
  play(() => {
    abena = organized()
    _ = invited(abena, :ama)
    accounts = abena.send(Server.membership.list())
    own = accounts.first_where(it => it.is_mine) else never
    amas = accounts.first_where(it => not it.is_mine) else never
    expect abena.send(Server.membership.set_disabled(own.id, true)) fails e and e.kind is :forbidden
    expect abena.send(Server.membership.remove(amas.id)) fails e and e.message.contains("disable")
    abena.send(Server.membership.set_disabled(amas.id, true))
    abena.send(Server.membership.remove(amas.id))
    abena.send(Server.membership.invite(Who.ama.id(), "other@example.com"))
  })
}
