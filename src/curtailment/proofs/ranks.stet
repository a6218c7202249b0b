// The lemmas that show that a rank's farms take their steps in order of percentage.
part of ranks

proof fn shares_rise(rank: [Member], level: Level, higher: Level) {
  require level <= higher
  claim every member in rank { member.share_kw(level) <= member.share_kw(higher) }
}

// If a / a_full <= b / b_full <= c / c_full, the ends are in order, and tie only if all three do.
proof fn ratios_chain(a: Int, a_full: Int, b: Int, b_full: Int, c: Int, c_full: Int) {
  require a_full > 0, b_full > 0, c_full > 0
  claim if a * b_full <= b * a_full and b * c_full <= c * b_full {
    a * c_full < c * a_full
      or (a * c_full == c * a_full and a * b_full == b * a_full and b * c_full == c * b_full)
  }
}

// A share that rises at a level is a larger percentage than any share of the level below.
proof fn passes_level_below(member: Member, other: Member, level: Level) {
  require member.rises_at(level)
  claim member.share_kw(level) == member.share_kw(level - 1) + 1
  claim other.full_kw == 0
    or other.share_kw(level - 1) * member.full_kw < member.share_kw(level) * other.full_kw

  if other.full_kw > 0 {
    ratios_chain(
      other.share_kw(level - 1),
      other.full_kw,
      level - 1,
      full_level,
      member.share_kw(level),
      member.full_kw,
    )
  }
}

// While the whole rank is at the level below, no farm has gone ahead of a member that rises.
proof fn starts_as_next(
  ledger: Ledger,
  rank: [Member],
  member: Member,
  level: Level,
  date: time.Date,
) {
  require can_rise(ledger, rank, date), rank.has(member), member.rises_at(level)
  require is_at_level(ledger, rank, level - 1)
  claim ledger.is_next_step(member.at, member.share_kw(level))

  prove every other in rank {
    ledger.allowances[other.at] == 0
      or comes_before(
        ledger.scenario.farms,
        other.at,
        ledger.allowances[other.at],
        member.at,
        member.share_kw(level),
      )
  } by {
    passes_level_below(member, other, level)
  }
}

// An offer to one member doesn't take it ahead of another that's later in the queue.
proof fn stays_next(
  before: Ledger,
  after: Ledger,
  member: Member,
  later: Member,
  level: Level,
  date: time.Date,
) {
  require identical(before.scenario, after.scenario)
  require is_rank_of(before.scenario.farms, [member, later], date),
    not later.goes_before(member, level)
  require every at in 0..before.allowances.size {
    at == member.at
      or (after.allowances[at] == before.allowances[at]
        and after.bottlenecks[at] == before.bottlenecks[at])
  }

  require after.has_taken(member.at, member.share_kw(level))
  require before.is_next_step(later.at, later.share_kw(level))
  claim after.is_next_step(later.at, later.share_kw(level))
}
