// Entries from the logbook.
import locale
import widgets/relative_time { RelativeTime }
import ../../src/logbook { Entry }

// In one tank's own history, there's no need to name it each time.
pub view EntryList(entries: List<Entry>, names_tanks: Bool, is_opened: Bool = false) {
  <ol class="list entries">
    for entry in entries {
      (verb, ending) = phrase(entry)
      <li>
        <div>
          <p class="what">
            "{entry.author} {verb} "
            if entry.tank_count > entry.tanks.size {
              many = if names_tanks {
                "{entry.tank_count.with_commas()} tanks"
              } else {
                it_and_others(entry)
              }
              if is_opened { {many} } else { <a href="/logbook/{entry.id}">{many}</a> }
            } else if names_tanks {
              <Mentions entry={entry}/>
            } else {
              {it_and_others(entry)}
            }
            "{ending}."
          </p>
          if not entry.note.is_blank() { <p class="muted remark">{entry.note}</p> }
          <small><RelativeTime at={entry.at} is_past={true}/></small>
        </div>
        if entry.change != 0 { <Change hexagons={entry.change}/> }
      </li>
    }
  </ol>
}

view Mentions(entry: Entry) {
  for i, mention in entry.tanks key i {
    if i > 0 {
      if i == entry.tanks.size - 1 { " and " } else { ", " }
    }
    <TankLink number={mention.number} name={mention.name} is_removed={mention.is_removed}/>
  }
}

// A removed tank's number may be another's now, so it isn't a link.
pub view TankLink(number: Int, name: Str, is_removed: Bool) {
  if is_removed { {name} } else { <a href="/?tank={number}">{name}</a> }
}

view Change(hexagons: Int) {
  <span class="badge" class.success={hexagons > 0} class.danger={hexagons < 0}>
    "{if hexagons > 0 { "+" } else { "−" }}{hexagons.abs().with_noun("hexagon", "hexagons")}"
  </span>
}

fn it_and_others(entry: Entry) -> Text {
  if entry.tank_count == 1 {
    "it"
  } else {
    "it and {(entry.tank_count - 1).with_noun("other", "others")}"
  }
}

// What goes before the tanks' names, and what goes after.
fn phrase(entry: Entry) -> (Text, Text) {
  match entry.event {
    :added => ("added", "")
    :edited => ("renamed or moved", "")
    :removed => ("removed", "")
    :reported_working => ("reported", " working")
    :reported_down(fault) => ("reported", " down: {fault.label.lower_ascii()}")
    :claimed(day) => ("claimed", " for {locale.date(day, :month_and_day)}")
    :rescheduled(day) => ("moved the visit to", " to {locale.date(day, :month_and_day)}")
    :released => ("released the claim on", "")
    :confirmed => ("repaired", "")
  }
}
