part of sweep

// A Tie cuts the seconds into three runs, each of which matches as a whole or not at all.
proof fn three_runs(swept: Swept, relation: Relation, at: Size, tie: Tie) {
  require swept.is_valid(relation) and swept.ties is some(ties) and ties.get(at) == tie

  spec (met, first, seconds) = (swept.block.met, swept.block.firsts[at], swept.block.seconds)
  spec comparison = relation.conditions[met].comparison
  spec (lower, tied, higher) =
    (seconds[..tie.start], seconds[tie.start..tie.end], seconds[tie.end..])
  claim seconds.filter(second => relation.is_met_from(met, first, second))
    == (if comparison.allows_greater { lower } else { [] })
      + (if comparison.allows_tie { tied } else { [] })
      + (if comparison.allows_less { higher } else { [] })

  prove lower.filter(second => relation.is_met_from(met, first, second))
    == if comparison.allows_greater { lower } else { [] }
  prove tied.filter(second => relation.is_met_from(met, first, second))
    == if comparison.allows_tie { tied } else { [] }
  prove higher.filter(second => relation.is_met_from(met, first, second))
    == if comparison.allows_less { higher } else { [] }
}
