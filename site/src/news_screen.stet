// The first screen.
import ./layout { Shell }

view NewsScreen() at "/" in Shell {
  <h1>"Family news"</h1>
  <p class="empty">"No news has reached you yet."</p>
}
