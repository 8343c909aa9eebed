// Which chains the search has to find, and what it remembers on the way, in the terms that the
// claims use. None of it runs.

part of search

// The steps fit, and no step could follow them. If they're exact, a step with strays doesn't count.
pub spec fn Search.is_answer(self, steps: [Step]) -> Bool {
  steps.size > 0 and @allows(steps) and every next: Step {
    if @allows(steps + [next]) { has_no_strays(steps) and next.strays.size > 0 }
  }
}

// The steps fit, and no step at all could follow them.
pub spec fn Search.is_finished(self, steps: [Step]) -> Bool {
  steps.size > 0 and @allows(steps) and every next: Step { not @allows(steps + [next]) }
}

// Each of the chains is finished, or another of them continues it.
pub spec fn Search.are_followed_up(self, chains: [Chain]) -> Bool {
  opaque
  every chain in chains {
    @is_finished(chain.steps) or is_continued_in(chains, chain.steps)
  }
}

spec fn is_continued_in(chains: [Chain], steps: [Step]) -> Bool {
  any longer in chains {
    steps.is_prefix_of(longer.steps) and steps.size < longer.steps.size
  }
}

spec fn Search.allows(self, steps: [Step]) -> Bool {
  fits(steps, @columns, @pair_count)
    and steps.sum(step => step.strays.size) <= @max_strays
    and begins_with(steps, @first_key)
}

// If a first key is named, it's the key of the first step.
spec fn begins_with(steps: [Step], first_key: Str?) -> Bool {
  if first_key is some(name) and steps.size > 0 { steps[0].name == name } else { true }
}

pub spec fn has_no_repeats(chains: [Chain]) -> Bool { chains.all_distinct(chain => chain) }

// There are that many different answers, and at least one more.
pub spec fn Search.has_more_answers_than(self, count: Int) -> Bool {
  any chains: List<Chain> {
    any extra: Chain {
      chains.size == count
        and has_no_repeats(chains)
        and (every chain in chains { @is_answer(chain.steps) })
        and @is_answer(extra.steps)
        and not chains.has(extra)
    }
  }
}

spec fn Search.are_right(self, known: KnownSteps) -> Bool {
  every stage, next_steps in known { @are_next_steps(next_steps, stage) }
}

spec fn Search.are_next_steps(self, next_steps: [Step], stage: Stage) -> Bool {
  opaque
  next_steps.all_distinct(step => step)
    and every next: Step { next_steps.has(next) == @can_follow(stage, next) }
}

spec fn Search.can_follow(self, stage: Stage, next: Step) -> Bool {
  tied = pairs_tied_by(stage.keys, @columns, @pair_count)
  next.key < @columns.size
    and is_sound(next, next.key, @columns[next.key], tied, stage.spare_strays)
    and (stage.keys.size > 0 or begins_with([next], @first_key))
}

spec fn Search.is_checkpoint_of(self, checkpoint: Checkpoint, steps: [Step]) -> Bool {
  checkpoint.step_count <= steps.size
    and checkpoint.tied.pairs == tied_pairs(steps[..checkpoint.step_count], @columns, @pair_count)
    and every column in @columns { checkpoint.tied.suits(column) }
}

// The chain is an answer that begins with `steps`, and has more.
spec fn Search.continues(self, chain: Chain, steps: [Step]) -> Bool {
  @is_answer(chain.steps) and steps.is_prefix_of(chain.steps) and steps.size < chain.steps.size
}

proof fn one_more_chain(search: Search, chains: [Chain], chain: Chain) {
  require search.are_followed_up(chains)
  require search.is_finished(chain.steps) or is_continued_in(chains, chain.steps)
  claim search.are_followed_up(chains + [chain])
}

pub proof fn finished_chains_have_a_say(search: Search, chains: [Chain], chain: Chain) {
  require search.are_followed_up(chains), chains.has(chain)
  require every other in chains { search.is_answer(other.steps) }
  claim has_a_say(chain, chains) == search.is_finished(chain.steps)

  prove every longer in chains {
    if search.continues(longer, chain.steps) {
      is_exact_start(chain.steps, longer.steps) and not search.is_finished(chain.steps)
    }
  } by {
    next_step_is_allowed(search, longer, chain.steps)
  }
}

proof fn next_step_is_allowed(search: Search, chain: Chain, steps: [Step]) {
  require search.continues(chain, steps)
  claim search.allows(steps + [chain.steps[steps.size]])

  start_is_allowed(search, chain.steps, steps.size + 1)
}

proof fn start_is_allowed(search: Search, steps: [Step], count: Int) {
  require search.allows(steps), 0 <= count <= steps.size
  claim search.allows(steps[..count])

  if count < steps.size { start_is_allowed(search, steps[..steps.size - 1], count) }
}
