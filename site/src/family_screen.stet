// Everyone in the family.
import ../../src/family
import ./layout { Shell }

view FamilyScreen() at "/" in Shell {
  live everyone = await Server.family.everyone()

  <header>
    <h1>"The family"</h1>
  </header>
  <ul class="list">
    for relative in @everyone { <li>{relative.name}</li> }
  </ul>
}
