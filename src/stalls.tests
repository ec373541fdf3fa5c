import random
import ./games { with_losses }
import ./hitches
import ./stall_models {
  model_is_late, model_is_on_time, model_long_numbers, model_unconfirmed, uneven_game,
  uneven_game_with_targets,
}
import ./unconfirmed

test "the search agrees with a slow model, with and without losses" (seed: u32) {
  var rng = random.new(seed)
  for sent in [uneven_game(edit rng), uneven_game_with_targets(edit rng)] {
    play = Play(with_losses(sent, rng.between(1, 9), [0.0, 0.1][rng.below(2)], seed))
    expect long_frames(play).map(at => Int(play.frames[at].number))
      == model_long_numbers(play.frames, sent.size)
  }
}

test "the search for unconfirmed stalls agrees with a slow model" (seed: u32) {
  var rng = random.new(seed)
  for sent in [uneven_game(edit rng), uneven_game_with_targets(edit rng)] {
    play = Play(with_losses(sent, rng.between(1, 9), [0.0, 0.1, 0.3][rng.below(3)], seed))
    found = unconfirmed.find(play, hitches.find(play))
    expect found.map(
      stall => (Int(play.frames[stall.first].number), Int(play.frames[stall.last].number))
    ) == model_unconfirmed(play, sent.size)
    for stall in found {
      usual = stall.usual_duration(play)
      is_late_among_on_time = stall.frames(play).any(model_is_late)
        and play.frames.any(frame => model_is_on_time(frame) and frame.duration == usual)
      expect 2 * stall.worst(play).duration >= 5 * usual or is_late_among_on_time
    }
  }
}
