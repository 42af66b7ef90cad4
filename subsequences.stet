// What it means for claims that one list keeps the order of another.

// Whether `few` is what's left of `all` when some of its items are taken out.
pub spec fn is_subsequence<T: Exact>(few: [T], all: [T]) -> Bool {
  decreases all.size

  if few.size == 0 { return true }
  if all.size == 0 { return false }
  is_subsequence(few, all[..all.size - 1])
    or (identical(few[few.size - 1], all[all.size - 1])
      and is_subsequence(few[..few.size - 1], all[..all.size - 1]))
}

pub proof fn is_reflexive<T: Exact>(all: [T]) {
  about is_subsequence(all, all)

  decreases all.size

  claim is_subsequence(all, all)

  if all.size > 0 { is_reflexive(all[..all.size - 1]) }
}

pub proof fn is_transitive<T: Exact>(few: [T], some_more: [T], all: [T]) {
  decreases all.size

  claim if is_subsequence(few, some_more) and is_subsequence(some_more, all) {
    is_subsequence(few, all)
  }

  if few.size > 0 and is_subsequence(few, some_more) and is_subsequence(some_more, all) {
    if is_subsequence(some_more, all[..all.size - 1]) {
      is_transitive(few, some_more, all[..all.size - 1])
    } else if is_subsequence(few, some_more[..some_more.size - 1]) {
      is_transitive(few, some_more[..some_more.size - 1], all[..all.size - 1])
    } else {
      is_transitive(few[..few.size - 1], some_more[..some_more.size - 1], all[..all.size - 1])
    }
  }
}

pub proof fn has_no_new_item<T: Exact>(few: [T], all: [T]) {
  require is_subsequence(few, all)
  decreases all.size

  claim every item in few {
    any other in all { identical(other, item) }
  }

  if few.size > 0 {
    if is_subsequence(few, all[..all.size - 1]) {
      has_no_new_item(few, all[..all.size - 1])
    } else {
      has_no_new_item(few[..few.size - 1], all[..all.size - 1])
    }
  }
}

proof fn joins<T: Exact>(few: [T], all: [T], more: [T], all_more: [T]) {
  require is_subsequence(few, all), is_subsequence(more, all_more)
  decreases all_more.size

  claim is_subsequence(few + more, all + all_more)

  if all_more.size > 0 {
    if is_subsequence(more, all_more[..all_more.size - 1]) {
      joins(few, all, more, all_more[..all_more.size - 1])
    } else {
      joins(few, all, more[..more.size - 1], all_more[..all_more.size - 1])
    }
  }
}

// Joining the subsequences of some pieces gives a subsequence of the joined pieces.
pub proof fn flat_maps<A: Exact, B: Exact, T: Exact>(
  few: [A],
  few_of: fn(A) -> [T],
  all: [B],
  all_of: fn(B) -> [T],
) {
  require few.size == all.size,
    every at in 0..few.size { is_subsequence(few_of(few[at]), all_of(all[at])) }
  decreases few.size

  claim is_subsequence(few.flat_map(few_of), all.flat_map(all_of))

  if few.size > 0 {
    last = few.size - 1
    flat_maps(few[..last], few_of, all[..last], all_of)
    joins(
      few[..last].flat_map(few_of),
      all[..last].flat_map(all_of),
      few_of(few[last]),
      all_of(all[last]),
    )
  }
}
