import ../rules/clues { review }
import ../rules/samples { arn, bel, cor, dun, tiny_country }
import ../rules/scenes { walk }

fn judged(moves: [Bearing], pin: Cell) -> Text {
  country = tiny_country()
  fit_of_guess(country, review(country, walk(country, arn, moves)), pin)
}

expect judged([], arn) == "Arn fits all that she saw, but so do 2 other districts."
expect judged([:east], bel) == "Bel fits all that she saw, but so does 1 other district."
expect judged([:east], dun) == "Clue 1 ruled out Dun."
expect judged([:east], cor) == "Clue 2 ruled out Cor."
expect judged([:east, :east], arn) == "Only Arn fits all that she saw."
expect shortest_way([]) == "She could have told without taking a step."
expect seen_enough(0) == "She had seen enough as soon as she woke."
expect seen_enough(1) == "She had seen enough after 1 mile."
