import icons { Icon }
import site
import widgets/dialog
import widgets/toasts
import widgets/tooltips
import ./address
import ./analysis
import ./game
import ./handiwork
import ./saving
import ./season { telescope_nights }
import ./trials
import ./views/almanac { Almanac }
import ./views/catalog { Catalog }
import ./views/depths { Depths }
import ./views/finale { Finale }
import ./views/help { Help }
import ./views/labelling { Labelling }
import ./views/tonight { Tonight }
import ./views/way { HelpHeldBack, WayOfPlaying }
import ./views/workbench { Workbench }

const config = site.Config { base: "./" }

const longest_name_shown = 40

// Nothing is saved but the logbook, a trial, a label or a shortlist.
claim never uses Storage.set except [
  saving.change,
  trials.set,
  handiwork.set_label,
  handiwork.save_labels_again,
  handiwork.set_shortlist,
  handiwork.save_shortlists_again,
]

// Nothing changes the logbook but a move, a removal or putting a star back.
claim never uses saving.change except [
  game.play,
  game.ask_for_help,
  game.remove_from_logbook,
  game.put_back_in_logbook,
]

// Help can't be given back.
claim before game.ask_for_help() { dialog.confirm returned true }

// Nothing leaves the logbook's list without a yes.
claim before game.remove_from_logbook(_) { dialog.confirm returned true }

var is_choosing_star = false
var is_reading_help = false

type Panel = tonight | depths | almanac | labelling | workbench

// In reading order. Labelling needs the page's width, and is used together with the fold.
table panels(is_by_hand: Bool) -> List<Panel> {
  false => [:tonight, :depths, :almanac, :workbench]
  true  => [:tonight, :almanac, :labelling, :workbench]
}

view Page() {
  <div class="observatory dark">
    <Masthead/>
    if address.unknown_name is some(name) { <NoSuchStar name={name}/> }
    <HelpHeldBack/>
    <main class.by-hand={analysis.is_by_hand}>
      if game.season.is_over() { <Finale on.choose_star={@is_choosing_star = true}/> }
      for panel in panels(analysis.is_by_hand) key panel {
        match panel {
          :tonight => <Tonight/>
          :depths => <Depths/>
          :almanac => <Almanac/>
          :labelling => <Labelling/>
          :workbench => <Workbench/>
        }
      }
    </main>
    if handiwork.has_unsaved { <UnsavedHandiwork/> }
    if @is_choosing_star { <Catalog on.close={@is_choosing_star = false}/> }
    if @is_reading_help { <Help on.close={@is_reading_help = false}/> }
    <dialog.ConfirmDialog/>
    <toasts.ToastList/>
    <tooltips.Tooltips/>
  </div>
}

view Masthead() {
  live left = game.season.nights_left()

  <header class="masthead">
    <hgroup>
      <h1>"Twelve Nights of Starlight"</h1>
      <p>"{address.star.title()} · {address.star.constellation.challenge}"</p>
    </hgroup>
    <WayOfPlaying/>
    <div class="allowance">
      <span class="lamps" aria-hidden="true">
        for lamp in 0..telescope_nights { <i class.lit={lamp < @left}></i> }
      </span>
      <span>"{@left.with_noun("night", "nights")} left"</span>
    </div>
    // This takes the focus from a button that goes.
    <div class="row" tabindex="-1">
      if game.is_removed {
        <button on.click={game.put_back_in_logbook(address.star)}>
          <Icon name={icons.undo_2}/>"Put back in my logbook"
        </button>
      }
      <button on.click={@is_reading_help = true}>
        <Icon name={icons.book_open}/>"How to play"
      </button>
      <button on.click={@is_choosing_star = true}><Icon name={icons.orbit}/>"Other stars"</button>
    </div>
  </header>
}

// Labels and shortlists are a screen apart, so this keeps to the foot of the window. It's the last
// thing on the page, so that it moves no button from under the pointer.
view UnsavedHandiwork() {
  <p class="alert warning unsaved-handiwork" role="alert">
    "Your latest labels or kept orbits aren't saved. They'll be lost if you reload or leave."
  </p>
}

view NoSuchStar(name: Str) {
  live ellipsis = if name.char_count() > longest_name_shown { "…" } else { "" }
  live shown = name.first_chars(longest_name_shown) + @ellipsis

  <div class="alert warning no-such-star" role="alert">
    <p>"There's no star called \"{@shown}\", so this is {address.star.title()}."</p>
    <button class="small" on.click={address.forget_unknown_name()}>"Dismiss"</button>
  </div>
}
