// Shows that dropping a check that can't be true changes no answer.

part of dropping

// What `finish` makes of a group from its pruned parts, or of any other shape.
spec fn is_finished<Test: Owned>(
  pruned: Shape<Test>,
  parts: [Branch<Test>],
  shape: Shape<Test>,
  ruled_out: Set<Text>,
) -> Bool {
  match shape {
    :group(join, _) => is_trimmed_group(pruned, join, parts)
    :presence(field, false, _) if ruled_out.has(field) =>
      pruned is :constant(false) or identical(pruned, shape)
    else => identical(pruned, shape)
  }
}

proof fn visit_is_pruned<Test: Owned>(
  pruned: Shape<Test>,
  parts: [Branch<Test>],
  visit: Visit<Test, Branch<Test>>,
  source: Convention,
  ruled_out: Set<Text>,
) {
  spec shape = visit.branch.shape

  require visit.settles_fields(source, :rejecting), is_finished(pruned, parts, shape, ruled_out)
  require every field in ruled_out { visit.inside().has(field) }
  require parts.size == parts_of(shape).size
  require every at, part in parts_of(shape) {
    is_pruned(parts[at].shape, part.shape, source, visit.inside())
  }

  claim is_pruned(pruned, shape, source, visit.around)

  if shape is :group(join, _) {
    looseness.group_is_looser(pruned, parts, shape, join, source, visit.inside())
    prove every leeway: Leeway<Test> { adds_only_doubt(pruned, shape, source, leeway) } by {
      looseness.group_adds_only_doubt(pruned, parts, shape, join, source, leeway)
    }
  }
}
