// The line that shows the race for the special.
import extra/tui { Run, Style }
import ./ink { minutes, run }
import ./outlook { Outlook }
import ./race { Entrant, Race }

// This is empty once the store has closed.
pub fn row(outlook: Outlook) -> List<Run> {
  if outlook.seconds_left == 0 { return [] }
  race = Race(outlook)
  var runs: List<Run> = [ink.star()]
  for at, entrant in race.entrants {
    style = ink.family_style(entrant.family)
    runs.push(run(if at == 0 { " " } else { "  " }))
    runs.push(
      run(
        describe(entrant),
        if race.leader == entrant.family {
          Style { ..style, bold: true, reverse: true }
        } else {
          style
        },
      )
    )
  }

  runs
}

fn describe(entrant: Entrant) -> Text {
  name = entrant.family.label
  match entrant.prospect {
    :due(wait, _) => "{name} ~{minutes(wait)}"
    :needs(goods) => "{name} need {goods.size}"
  }
}
