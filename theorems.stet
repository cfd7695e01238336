// Claims that compare the answers of two calls. What one call promises is claimed on that call.

part of bouts

pub proof fn nothing_after_a_trial_changes_it(first: Track, second: Track, cue: Int, length: Int) {
  require first.label == second.label, first.index.is_same_before(second.index, cue + length)

  claim if first.delay_in_trial(cue, length) returns delay {
    if second.delay_in_trial(cue, length) returns other { other == delay }
  }

  trial_has_one_delay(first.index, second.index, first.label, cue, length)
}

// A trial's known delays are exactly those without a trial that are less than its length.
pub proof fn a_trial_keeps_known_delays(track: Track, cue: Int, length: Int) {
  claim if track.delay_in_trial(cue, length) returns in_trial {
    if track.delay_from(cue) returns without_trial {
      if without_trial is :known(frames) and frames < length {
        in_trial == without_trial
      } else {
        in_trial is not :known(_)
      }
    }
  }
}

pub proof fn nothing_after_a_strict_trial_changes_it(
  first: Track,
  second: Track,
  cue: Int,
  length: Int,
) {
  require first.label == second.label, first.index.is_same_before(second.index, cue + length)

  claim if first.delay_in_strict_trial(cue, length) returns delay {
    if second.delay_in_strict_trial(cue, length) returns other { other == delay }
  }

  trial_has_one_delay(first.index, second.index, first.label, cue, length)
}

pub proof fn an_averaged_strict_trial_is_ordinary(track: Track, cue: Int, length: Int) {
  claim if track.delay_in_strict_trial(cue, length) returns strict {
    if track.delay_in_trial(cue, length) returns ordinary {
      if strict is :known(_) | :miss(_) { strict == ordinary }
    }
  }
}

pub proof fn cleaning_again_changes_nothing(index: Index, criteria: [Criterion]) {
  claim if index.clean(criteria) returns once {
    if once.index.clean(criteria) returns twice { twice.index.video == once.index.video }
  }
}
