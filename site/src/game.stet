// The state of the game.
import router
import ./atlas/chart { survey }
import ./invention/country { invent }
import ./rules/scenes { walk }
import ./rules/starts { choose_starts }

live number = router.query("country")?.to_int() else 1

pub live country = invent(@number)
pub live chart = survey(@country)
live starts = choose_starts(@country)

pub live start = @starts[0]
pub live scenes = walk(@country, @start.home, [])
pub live here = @scenes[@scenes.size - 1]
