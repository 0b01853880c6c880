// The first screen.
import ../../src/tanks
import ./layout { Shell }

view BoardScreen() at "/" in Shell {
  live all_tanks = await Server.tanks.list()

  <main class="flow">
    if @all_tanks.is_empty() { <p class="empty">"No tanks have been laid out yet."</p> }
    <ul class="list">
      for tank in @all_tanks { <li>"{tank.number} {tank.name}, at {tank.site.label()}"</li> }
    </ul>
  </main>
}
