import test_tabs { css }
import server/scenarios
import ./helpers/mensahs { invited, organized, signed_in, Who }
import ./helpers/screens { add_by_form }
import ./main { play }
import ./recording { Details }

test "an organizer starts from nothing, and is told why a loop is refused"
    with scenarios, test_tabs {
  play(() => {
    tab = signed_in("admin").open_tab("/family")
    add_by_form(tab, "Add a person", "Abena", "female")
    tab.click("This is me")
    tab.click("Yes, I am")
    add_by_form(tab, "Add a parent", "Yaw", "male")
    add_by_form(tab, "Add a spouse", "Kweku", "male")
    add_by_form(tab, "Add a child", "Afia", "female")
    expect tab.texts(css(".ties small")) == ["your father", "your husband", "your daughter"]
    tab.visit("/family/4")
    expect tab.texts(css(".ties-parent b")) == ["Abena", "Kweku"]

    tab.visit("/family/2")
    tab.click("Add a parent")
    tab.click("Already in the tree")
    tab.type("Who", "Afia")
    tab.click("Add")
    expect tab.is_visible(
      "Afia can't be a parent of Yaw, because nobody can be their own ancestor."
    )
    expect tab.count(css(".ties-parent .name-tag")) == 0
  })
}

test "an organizer corrects a name, a tie and a person" with scenarios, test_tabs {
  play(() => {
    tab = organized().open_tab("/family/{Who.kojo.id()}")
    tab.click("Edit")
    tab.type("Full name", "Kwadwo Owusu")
    tab.click("Save")
    expect tab.texts(css("h1")) == ["Kwadwo Owusu"]
    tab.click("Remove the tie to Kofi Owusu")
    tab.click("Remove the tie")
    expect tab.texts(css(".ties b")) == ["Efua Owusu", "Esi Mensah"]

    tab.click("Remove")
    tab.click("Remove them")
    expect tab.is_visible("13 people, and what each is to you")
    tab.visit("/family/{Who.esi.id()}")
    expect tab.texts(css(".ties b")) == ["Kwame Mensah", "Adwoa Mensah"]
    tab.visit("/family/{Who.efua.id()}")
    expect tab.texts(css(".ties-child b")) == ["Ama Boateng"]
  })
}

test "a relative sees how they're connected, and can't change the tree" with scenarios, test_tabs {
  play(() => {
    ama = invited(organized(), :ama)
    tab = ama.open_tab("/family")
    tab.click("Directory")
    tab.type("Search", "brother")
    expect tab.texts(css(".row-link"))
      == ["Abena Mensah", "Adwoa Mensah", "Esi Mensah", "Kojo Owusu", "Kwame Mensah", "Yaw Mensah"]
    expect tab.texts(css("tbody td"))[..3]
      == ["Abena Mensah", "your mother's brother's daughter", "New York"]
    tab.click("Kwame Mensah")
    expect tab.texts(css(".chain b")) == ["Ama Boateng", "Efua Owusu", "Kwame Mensah"]
    expect tab.texts(css(".chain small")) == ["you", "your mother", "your mother's brother"]
    expect tab.count(css("main button")) == 0
    expect ama.send(Server.recording.tie(Who.yaa.id(), :child, Who.esi.id())) fails e
      and e.kind is :forbidden
  })
}

test "the chart has each generation in its column, and a child of cousins once"
    with scenarios, test_tabs {
  play(() => {
    abena = organized()
    afia = abena.send(Server.recording.add_person(Details { name: "Afia" }))
    for parent in [Who.kojo, Who.esi] {
      abena.send(Server.recording.tie(afia, :parent, parent.id()))
    }

    abena.send(Server.recording.add_relative([Who.kwame.id()], :child, Details { name: "Kweku" }))

    tab = abena.open_tab("/family")
    expect tab.texts(css(".chart > li > .household b")) == ["Akosua Mensah", "Kwabena Mensah"]
    expect tab.texts(css(".chart > li > ul > li > .household b"))
      == ["Kwame Mensah", "Adwoa Mensah", "Efua Owusu", "Kofi Owusu", "Yaw Mensah"]
    expect tab.texts(css(".chart li li li li b")) == ["Afia", "Baby Boateng"]
    expect tab.texts(css(".other-parents")) == ["Child of Kwame Mensah"]  // Kweku isn't Adwoa's.
    expect tab.texts(css(".others b")) == ["Yaa Owusu"]

    tab.type("Descendants of", "Yaa Owusu")
    expect tab.texts(css(".household > .tag b"))
      == ["Yaa Owusu", "Kofi Owusu", "Ama Boateng", "Baby Boateng", "Kojo Owusu", "Afia"]
  })
}
