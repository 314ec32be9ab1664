// Everyone in the family.
import ../../src/family
import ./layout { Layout }

view FamilyScreen() at "/" in Layout {
  live everyone = await Server.family.everyone()

  <header>
    <h1>"The family"</h1>
    <button on.click={Server.sign_out("/")}>"Sign out"</button>
  </header>
  <ul class="list">
    for relative in @everyone { <li>{relative.name}</li> }
  </ul>
}
