// Where to find a new star, or go back to one in the logbook, or remove one from it.
import fields
import router
import extra/data_table
import widgets/dialog
import ../address
import ../game
import ../logbook { Entry }
import ../saving
import ../stars { Constellation, Star, StarNumber, stars_in_each }
import ../vigil

fn open_new_star(constellation: Constellation) {
  from = StarNumber(1 + Random.below(stars_in_each))
  router.push("?star={saving.logbook.unplayed_star(constellation, from).code()}")
}

pub view Catalog(on.close) {
  <dialog.Dialog class="catalog" aria-labelledby="catalog-title" on.close={on.close()}>
    <header>
      <h2 id="catalog-title">"Choose a star"</h2>
      <button class="ghost" on.click={on.close()}>"Close"</button>
    </header>
    <p>
      "Each has its own planets and weather. Your season at {address.star.title()} will be kept."
    </p>
    <div class="constellations">
      for constellation in Constellation.all {
        <button
          class="plain"
          aria-label="A new star in {constellation.title}: {constellation.challenge}"
          on.click={
            open_new_star(constellation)
            on.close()
          }
        >
          <svg viewBox="0 0 100 70" aria-hidden="true"><Figure constellation={constellation}/></svg>
          <b>{constellation.title}</b>
          <small>{constellation.challenge}</small>
        </button>
      }
    </div>
    <h3>"Your logbook"</h3>
    <Logbook on.open={on.close()}/>
  </dialog.Dialog>
}

// Each constellation's stick figure, as lines through its brightest stars.
table figure_of(constellation: Constellation) -> List<Str> {
  :taurus => ["10,12 44,32 58,46 46,44 8,34", "58,46 72,52 92,58"]
  :auriga => ["62,14 36,16 32,38 52,64 72,48 66,24 62,14"]
  :orion  => ["50,5 34,14 43,39 38,65 66,61 57,33 62,17 50,5", "43,39 50,36 57,33"]
  :gemini => ["22,10 48,20 72,30 88,30", "14,26 40,40 56,44 76,58", "48,20 40,40"]
}

view Figure(constellation: Constellation) {
  for i, line in figure_of(constellation) key i {
    <polyline points={line}/>
    for j, point in line.split(' ').list() key j {
      <circle r="1.8" transform="translate({point})"/>
    }
  }
}

data Row { star: Star, title: Text, nights: Int, result: Text }

Row is fields.Fields

fn row_of(entry: Entry) -> Row {
  result = if not entry.is_over() {
    "Under way"
  } else if entry.star == vigil.star_in_suspense {
    "Announced"
  } else if entry.is_won {
    if entry.way is :by_hand { "Discovered by hand" } else { "Discovered" }
  } else {
    "Missed"
  }

  Row { star: entry.star, title: entry.star.title(), nights: entry.nights_used(), result }
}

// The row below this star's, or else the one above.
fn neighbor_of(star: Star, rows: [Row]) -> Row? {
  at = try rows.find_where(row => row.star == star)
  rows.get(if at + 1 < rows.size { at + 1 } else { at - 1 })
}

view Logbook(on.open) {
  live columns = [
    data_table.column("title", "Star"),
    data_table.column("nights", "Nights", numeric: true),
    data_table.column("result", "Result"),
    data_table.actions_column("Actions"),
  ]

  live rows = saving.listed.map(row_of)
  live table = data_table.table(@rows, row => row.star.code(), @columns, is_paged: false)

  // The question belongs to the list, since another tab can move a row out of view while it's open.
  action ask_to_remove(star: Star) {
    skip if running

    is_sure = await dialog.confirm(
      "Remove {star.title()} from your logbook?",
      detail: "Its season is kept, and a link to the star still opens it.",
      accept: "Remove",
      decline: "Keep it",
      is_destructive: true,
    )
    if not is_sure { return }
    next = neighbor_of(star, @table.matching_rows())
    game.remove_from_logbook(star)

    // The focus would otherwise go to the table, and Tab would start again from its top.
    if next is some(row) { Window.focus("logbook-{row.star.code()}") }
  }

  <data_table.Table
    class="logbook"
    table={@table}
    label="Your logbook"
    empty="The stars that you watch will be listed here."
    cards={false}
    style.max-height="16rem"
  >
    view cell(row, field) {
      match field {
        "title" => <a
          class="row-link"
          id="logbook-{row.star.code()}"
          href="?star={row.star.code()}"
          on.click={on.open()}
        >
          {row.title}
        </a>
        "actions" => if row.star != address.star {
          <button class="small" aria-label="Remove {row.title}" on.click={ask_to_remove(row.star)}>
            "Remove"
          </button>
        }
        else => "{@table.cell_text(row, field)}"
      }
    }
  </data_table.Table>
}
