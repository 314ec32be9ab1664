// Filling in the page's forms, and reading its screens.
import test_tabs { BrowserTab, css }
import server/scenarios { TestClient, wait }
import ./mensahs { Who }
import ./samples { birth }

pub fn sign_in_by_form(tab: BrowserTab, name: Str, password: Str) {
  tab.type("Email", "{name}@example.com")
  tab.type("Password", password)
  tab.click("Sign in")
}

pub fn add_by_form(tab: BrowserTab, button: Str, name: Str, gender: Str) {
  tab.click(button)
  tab.type("Full name", name)
  tab.type("Gender", gender)
  tab.click("Add")
}

pub fn drafted(host: TestClient) -> BrowserTab { drafted_to(host, :efua) }

// It's for that person's descendants and their spouses.
pub fn drafted_to(host: TestClient, named: Who) -> BrowserTab {
  tab = host.open_tab("/")
  tab.click("Share news")
  tab.type("Headline", birth.headline)
  tab.type("Message", birth.message)
  tab.type("Person for group 1", named.full_name)
  tab
}

pub fn name_elder(tab: BrowserTab, elder: Who) {
  tab.type("Elders", elder.full_name)
  tab.click(css("[role=option]"))
}

// In a draft.
pub fn name_spokesperson(tab: BrowserTab, elder: Who, spokesperson: Who) {
  tab.click("Name a spokesperson for {elder.full_name}")
  tab.type("Spokesperson for {elder.full_name}", spokesperson.full_name)
  tab.press("enter")
}

// What's beside each elder on their screen.
pub fn elder_badges(reader: TestClient, id: Text) -> List<Text> {
  reader.open_tab("/news/{id}").texts(css(".elders .badge"))
}

// The sentences that an elder or a spokesperson is shown where they acknowledge or confirm.
pub fn guidance_on(tab: BrowserTab) -> List<Text> {
  wait(5s)
  tab.texts(css(".acknowledge p:not(.unshown)"))
}

pub fn guests_for(reader: TestClient, id: Text) -> List<Text> {
  reader.open_tab("/news/{id}").texts(css(".guests p"))
}

pub const show_earlier = "Show earlier replies"

pub fn thread_on(tab: BrowserTab) -> List<Text> {
  wait(2s)
  tab.texts(css(".reply p"))
}

// On a post that has been sent. `button` is "Name a" or "Replace".
pub fn pick_spokesperson(host: BrowserTab, button: Str, who: Who) {
  host.click("{button} spokesperson for Akosua Mensah")
  host.type("Spokesperson", who.full_name)
  host.click(css("[role=option]"))
  host.click("Name them")
}
