import test_tabs
import server/scenarios { anonymous }
import ./main { play }
import ./people { invited }

with scenarios

test "a new array is empty, and only someone who is signed in can look" with test_tabs {
  play(() => {
    expect invited("olga").0.open_tab("/").is_visible("No tanks have been laid out yet.")
    expect anonymous().send(Server.tanks.list()) fails e and e.kind is :signed_out
  })
}
