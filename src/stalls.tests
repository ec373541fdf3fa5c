import random
import ./games { with_losses }
import ./stall_models { model_long_numbers, uneven_game, uneven_game_with_targets }

test "the search agrees with a slow model, with and without losses" (seed: u32) {
  var rng = random.new(seed)
  for sent in [uneven_game(edit rng), uneven_game_with_targets(edit rng)] {
    play = Play(with_losses(sent, rng.between(1, 9), [0.0, 0.1][rng.below(2)], seed))
    expect long_frames(play).map(at => Int(play.frames[at].number))
      == model_long_numbers(play.frames, sent.size)
  }
}
