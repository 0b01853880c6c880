// How the screens put things.
import ../../src/tanks { Status, Tank }

pub fn label(tank: Tank) -> Text { "{tank.name} ({tank.number})" }

pub table status(of: Status) -> Str {
  :working    => "Working"
  :down       => "Down"
  :claimed    => "Claimed"
  :unreported => "Unreported"
}
