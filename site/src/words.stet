// How the screens put things.
import locale
import time
import ../../share/shown_tank { Status, Tank, Visit }

pub fn label(tank: Tank) -> Text { "{tank.name} ({tank.number})" }

pub table status(of: Status) -> Str {
  :working    => "Working"
  :down       => "Down"
  :claimed    => "Claimed"
  :unreported => "Unreported"
}

pub fn day(date: time.Date, today: time.Date) -> Text {
  match time.days_between(today, date) {
    -1 => "yesterday"
    0 => "today"
    1 => "tomorrow"
    else => "{locale.weekday_name(date.weekday(), short: true)} {locale.date(date, :month_and_day)}"
  }
}

pub fn visit(planned: Visit, today: time.Date) -> Text {
  who = if planned.is_mine { "You" } else { planned.holder }
  "{who}, {if planned.day < today { "overdue since " } else { "" }}{day(planned.day, today)}"
}

pub fn time_down(since: time.Date, today: time.Date) -> Text {
  days = time.days_between(since, today)
  if days <= 0 { "down since today" } else { "down {days.with_noun("day", "days")}" }
}

pub fn several(tanks: [Tank]) -> Text {
  if tanks.size > 3 {
    "{tanks.size.with_commas()} tanks"
  } else {
    locale.list(tanks.map(tank => Text(tank.name)))
  }
}

// Why a decision about these tanks was refused.
pub fn changed(tanks: [Tank]) -> Text {
  var names = tanks[..min(tanks.size, 3)].map(label)
  if tanks.size > 3 { names.push("{(tanks.size - 3).with_commas()} more") }
  (have, them) = if tanks.size == 1 { ("has", "it") } else { ("have", "them") }
  "Nothing was saved, because {locale.list(names)} {have} changed since you chose {them}. Check {them} and try again."
}
