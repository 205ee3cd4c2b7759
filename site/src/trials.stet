// The orbit that's being tried for each planet of each star.
import ./jotter { jotter }
import ./notes { Trial }
import ./sky { PlanetId, letter, letters }

live tried = jotter<Trial>(letters)

pub fn get(planet: PlanetId) -> Trial? { @tried.get(letter(planet)) }

pub fn set(planet: PlanetId, trial: Trial) {
  // So trying an orbit can't lose or change a move.
  claim before Storage.set(_, written, _) { written.starts_with("trial/") }

  @tried.set(letter(planet), trial)
}
