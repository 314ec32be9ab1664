// Day names make namesakes common, and whoever picks or invites one has to see which it is.
import test_tabs { BrowserTab, css }
import server/scenarios { TestClient }
import ./family
import ./helpers/mensahs { invited, organized, signed_in, Who }
import ./helpers/samples { outdooring }
import ./helpers/screens { drafted, drafted_to, name_elder }
import ./helpers/steps { announce, announce_through, confirm }
import ./main { play }
import ./person { Gender }
import ./recording { Details }

fn add_child_of_yaa(organizer: TestClient, name: Text, gender: Gender) {
  details = Details { name, gender, home: "Cape Coast" }
  organizer.send(Server.recording.add_relative([Who.yaa.id()], :child, details))
}

fn rows_named(tab: BrowserTab, name: Str) -> List<Text> {
  tab.texts(css("tbody td:first-child", showing: name))
}

test "namesakes read differently under Invitations, and so do their dialogs"
    with scenarios, test_tabs {
  play(() => {
    abena = organized()
    add_child_of_yaa(abena, "Efua Owusu", :female)
    tab = abena.open_tab("/invitations")
    rows: List<Text> = [
      "Efua Owusu (your father's sister's husband's sister, Cape Coast, no. 15)",
      "Efua Owusu (your father's sister, London, no. 4)",
    ]

    expect rows_named(tab, "Efua Owusu").sorted() == rows
    for row in rows {
      tab.click("Invite {row}")
      expect tab.texts(css("dialog h2")) == ["Invite {row}"]
      tab.click("Cancel")
    }

    add_child_of_yaa(abena, "Efua Owusu", :female)
    tab.reload()
    expect Set.of(rows_named(tab, "Efua Owusu")).size == 3
    expect rows_named(tab, "Kojo Owusu") == ["Kojo Owusu"]
  })
}

test "a spokesperson is told apart from a namesake who has no account" with scenarios, test_tabs {
  play(() => {
    abena = organized()
    (ama, _) = (invited(abena, :ama), invited(abena, :kojo))
    add_child_of_yaa(abena, "Kojo Owusu", :male)
    offered: List<Text> = ["Kojo Owusu (your brother, Hamburg, no. 9)"]

    draft = drafted_to(ama, :akosua)
    name_elder(draft, :akosua)
    draft.click("Name a spokesperson for Akosua Mensah")
    draft.type("Spokesperson for Akosua Mensah", "Kojo")
    expect draft.texts(css("[role=option]")) == offered

    held = ama.open_tab("/news/{announce(ama, [:akosua])}")
    held.click("Name a spokesperson for Akosua Mensah")
    held.type("Spokesperson", "Kojo")
    expect held.texts(css("[role=option]")) == offered
  })
}

test "a host can tell two namesakes apart" with scenarios, test_tabs {
  play(() => {
    abena = organized()
    abena.send(Server.recording.add_relative([Who.abena.id()], :child, Details {
      name: "Yaw Mensah",
    }))

    tab = drafted(abena)
    tab.type("Elders", "Yaw")
    tab.press("enter")
    expect tab.has_text(css(".chip"), "Yaw Mensah (your father, Toronto, no. 5)")
    expect tab.texts(css(".first .name-tag small")) == ["your father"]
  })
}

// ## Wherever a person is picked

type Spelling = same | lower_case | two_spaces

fn spelled(name: Str, spelling: Spelling) -> Text {
  match spelling {
    :same => name
    :lower_case => name.lower_ascii()
    :two_spaces => name.replace(" ", "  ")
  }
}

// Of what's there to be pressed or picked, and what a dialog asks, all that names one of the
// Mensahs has their relationship to the reader and their town. No two choices read alike.
fn expect_told_apart(reader: TestClient, tab: BrowserTab, choices: Literal) {
  everyone = reader.send(Server.family.everyone())
  texts = tab.texts(css(choices))
  expect not texts.is_empty() and Set.of(texts).size == texts.size
  for text in texts + tab.texts(css("main button, dialog h2")) {
    named = everyone.filter(it => text.contains(it.name.replace("  ", " ")))
    expect named.is_empty()
      or named.any(it => text.contains(it.relation) and text.contains(it.home) and text.has('('))
  }
}

test "whoever has a namesake anywhere in the tree is told apart in every choice"
    with scenarios, test_tabs {
  set_time_limit(5m)
  (spelling, are_late) = (each(Spelling.all), each(true, false))
  play(() => {
    abena = organized()
    (ama, _) = (invited(abena, :ama), invited(abena, :kojo))
    for who in Who.all {
      twin = Details { name: spelled(who.full_name, spelling), home: who.home, is_late: are_late }
      abena.send(Server.recording.add_relative([Who.yaa.id()], :child, twin))
    }

    tab = abena.open_tab("/invitations")
    expect_told_apart(abena, tab, "tbody td:first-child")
    tab.click(css("[aria-label^='Invite Efua Owusu'][aria-label$='London, no. 4)']"))
    expect_told_apart(abena, tab, "dialog h2")
    tab.click("Cancel")
    expect tab.is_visible("Manage Kojo Owusu (your father's sister's son, Hamburg, no. 9)")

    tab.visit("/family")
    expect_told_apart(abena, tab, "option")
    tab.visit("/family/{Who.kwame.id()}")
    tab.click("Add a child")
    expect_told_apart(abena, tab, "dialog option")
    tab.click("Already in the tree")
    tab.type("Who", "Mensah")
    expect_told_apart(abena, tab, "[role=option]")

    tab.visit("/share")
    tab.type("Person for group 1", "Akosua Mensah (your father's mother")
    expect_told_apart(abena, tab, "[role=option]")
    tab.click(css("[role=option]"))
    expect_told_apart(abena, tab, ".left-out button")
    tab.type("Elders", "Mensah")
    expect_told_apart(abena, tab, "[role=option]")
    tab.press("enter")
    tab.click(css("button", showing: "Name a spokesperson"))
    tab.type(css(".spokesperson-row input[role=combobox]"), "o")
    expect_told_apart(abena, tab, "[role=option]")

    words = outdooring("2027-03-08")
    id = announce_through(ama, [(:akosua, :abena), (:yaa, :abena)], [:akosua, :yaa], words)
    confirm(abena, id, words: words)
    tab.visit("/news/{id}")
    expect_told_apart(abena, tab, ".acknowledge button, .settled, .guests h3")
    host = ama.open_tab("/news/{id}")
    host.click(css("button", text: "Replace spokesperson"))
    host.type("Spokesperson", "o")
    expect_told_apart(ama, host, "[role=option]")
  })
}

test "on a phone, a list shows all that tells namesakes apart" with scenarios, test_tabs {
  play(() => {
    abena = organized()
    add_child_of_yaa(abena, "Efua Owusu", :female)
    tab = abena.open_tab("/share")
    tab.resize(390, 800)
    tab.type("Person for group 1", "Efua")
    expect tab.count(css("[role=option]")) == 2
    expect not tab.overflows_horizontally(css("[role=listbox]"))
  })
}

test "a new organizer is asked which namesake they are" with scenarios, test_tabs {
  play(() => {
    organizer = signed_in("admin")
    for home in ["Accra", "London"] {
      _ = organizer.send(Server.recording.add_person(Details { name: "Efua Owusu", home }))
    }

    tab = organizer.open_tab("/family/2")
    tab.click("This is me")
    expect tab.has_text(css("dialog"), "Are you Efua Owusu (London, no. 2)?")
  })
}
