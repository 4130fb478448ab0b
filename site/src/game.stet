// The state of the game.
import router
import ./atlas/chart { survey }
import ./invention/country { invent }

live number = router.query("country")?.to_int() else 1

pub live country = invent(@number)
pub live chart = survey(@country)
