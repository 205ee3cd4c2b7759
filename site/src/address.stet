// What the address chooses: the star, and until its first move, the way to play it.
import router
import ./logbook { Way }
import ./saving
import ./stars { Star }

// This one shows a dip on its first night, so that a newcomer has something to go on.
const first_star = Star { constellation: :taurus, number: 26 }

// The star for an address that names none. It's chosen once, so that playing another star in
// another tab doesn't change this one.
var fallback_star = saving.listed.first()?.star else first_star

live name = router.query("star") else ""
live named_star = Star.from_code(@name)

pub live star = @named_star else @fallback_star

pub live chosen_way: Way = if (router.query("by") else "").lower_ascii() == "hand" {
  :by_hand
} else {
  :assisted
}

// A choice is no move, so it's kept here and not in the logbook.
pub fn choose_way(chosen: Way) {
  match chosen {
    :assisted => router.replace("?star={@star.code()}")
    :by_hand => router.replace("?star={@star.code()}&by=hand")
  }
}

// A name that the address had and the catalog hasn't, for as long as the player is to be told of
// it.
pub var unknown_name: Text? = none

// An address that names no star is given the fallback's name, so that a reload or Back comes to it
// again.
task name_the_star {
  run while @named_star is none

  if not @name.is_empty() { @unknown_name = @name }
  choose_way(@chosen_way)
}

pub fn forget_unknown_name() { @unknown_name = none }

// An unknown name always opens the fallback, and its notice says so. At any other star, that notice
// would be wrong.
task forget_on_leaving {
  run while @star != @fallback_star

  forget_unknown_name()
}
