// No step or cut changes an earlier generation, or leaves an empty branch in any.

part of proved

// Whatever a step does, each earlier generation reads as it did, and has the same parents.
pub fn a_step_leaves_the_past_alone(
  edit growth: Growth<Int>,
  answers: [Rewrite<Int>],
  number: Int,
  index: Int,
) {
  claim growth.latest().number == (old growth).latest().number + if succeeds { 1 } else { 0 }
  claim if (old growth).generation(number) is some(was) {
    growth.generation(number) is some(now)
      and now.tokens() == was.tokens()
      and now.site(index)?.parent()?.index == was.site(index)?.parent()?.index
  }

  growth.step(site => answers[site.index])
}

// Whatever a step does, a trial from before it is just what it was, and one from the generation
// before it is the whole growth as it stood then.
pub fn a_trial_goes_back(edit growth: Growth<Int>, answers: [Rewrite<Int>], number: Int) {
  claim identical(growth.trial((old growth).latest().number), old growth)
  claim if (old growth).trial(number) is some(was) { identical(growth.trial(number), was) }

  growth.step(site => answers[site.index])
}

// A cut adds no generation. A trial from an earlier one is just what it was, in every part of its
// history, and a trial from the latest has the cut.
pub fn a_cut_between_steps_leaves_the_past_alone(edit growth: Growth<Int>, cut: Int, number: Int) {
  spec latest = (old growth).latest().number

  claim growth.latest().number == latest and identical(growth.trial(latest), growth)
  claim if number != latest { identical(growth.trial(number), (old growth).trial(number)) }

  growth.cut(cut)
}

// No generation has a branch without symbols, whether it was given, grown or cut.
pub proof fn no_branch_is_empty(growth: Growth<Int>, number: Int, at: Size) {
  claim if growth.generation(number) is some(found) and found.tokens().get(at) is some(:open) {
    found.tokens().get(at + 1) is some(:open | :symbol(_))
  }
}
