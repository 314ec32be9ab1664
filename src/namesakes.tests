// Day names make namesakes common, and whoever picks or invites one has to see which it is.
import test_tabs { BrowserTab, css }
import server/scenarios { TestClient }
import ./hosting { announce, drafted_to, name_elder }
import ./main { play }
import ./mensahs { invited, organized, Who }
import ./person { Gender }
import ./recording { Details }

fn add_child_of_yaa(organizer: TestClient, name: Text, gender: Gender) {
  details = Details { name, gender, home: "Cape Coast" }
  organizer.send(Server.recording.add_relative([Who.yaa.id()], :child, details))
}

fn rows_named(tab: BrowserTab, name: Str) -> List<Text> {
  tab.texts(css("tbody td:first-child", showing: name))
}

test "namesakes read differently under Invitations, and so do their dialogs"
    with scenarios, test_tabs {
  play(() => {
    abena = organized()
    add_child_of_yaa(abena, "Efua Owusu", :female)
    tab = abena.open_tab("/invitations")
    rows: List<Text> = [
      "Efua Owusu (your father's sister's husband's sister, Cape Coast, no. 15)",
      "Efua Owusu (your father's sister, London, no. 4)",
    ]

    expect rows_named(tab, "Efua Owusu").sorted() == rows
    for row in rows {
      tab.click("Invite {row}")
      expect tab.texts(css("dialog h2")) == ["Invite {row}"]
      tab.click("Cancel")
    }

    add_child_of_yaa(abena, "Efua Owusu", :female)
    tab.reload()
    expect Set.of(rows_named(tab, "Efua Owusu")).size == 3
    expect rows_named(tab, "Kojo Owusu") == ["Kojo Owusu"]
  })
}

test "a spokesperson is told apart from a namesake who has no account" with scenarios, test_tabs {
  play(() => {
    abena = organized()
    (ama, _) = (invited(abena, :ama), invited(abena, :kojo))
    add_child_of_yaa(abena, "Kojo Owusu", :male)
    offered: List<Text> = ["Kojo Owusu (your brother, Hamburg, no. 9)"]

    draft = drafted_to(ama, :akosua)
    name_elder(draft, :akosua)
    draft.click("Name a spokesperson for Akosua Mensah")
    draft.type("Spokesperson for Akosua Mensah", "Kojo")
    expect draft.texts(css("[role=option]")) == offered

    held = ama.open_tab("/news/{announce(ama, [:akosua])}")
    held.click("Name a spokesperson for Akosua Mensah")
    held.type("Spokesperson", "Kojo")
    expect held.texts(css("[role=option]")) == offered
  })
}
