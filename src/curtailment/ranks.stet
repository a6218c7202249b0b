// Hands out the cables' room, oldest connection first. That leaves the cuts to the newest, and
// unlike cutting for one cable after another, it never cuts a farm that a later cut would have
// spared.

part proofs/ranks

import time
import ./fairness { comes_before, is_next }
import ./ledger { Ledger }
import ./rules { load_per_kw }
import ./scenario { Farm, Scenario }
import ./turbines { Kilowatts, full_output, max_kw }

// A level is a share of a farm's full output, in steps so fine that none adds more than a kilowatt.
const full_level = max_kw
type Level = Int where 0 <= it <= full_level

// A farm in a rank, and its position in the scenario.
data Member { at: Int, full_kw: Kilowatts }

fn Member.share_kw(self, level: Level) -> Kilowatts { @full_kw * level / full_level }

fn Member.rises_at(self, level: Level) -> Bool {
  level > 0 and @share_kw(level - 1) < @share_kw(level)
}

// Large farms' percentages can differ by less than a level, so they're compared exactly. The
// smaller goes first, or if they're equal, the farm that's listed first.
fn Member.goes_before(self, other: Member, level: Level) -> Bool {
  mine = @share_kw(level) * other.full_kw
  theirs = other.share_kw(level) * @full_kw
  if mine == theirs { @at < other.at } else { mine < theirs }
}

pub fn allocate(scenario: Scenario) -> Ledger {
  proved require scenario.is_valid()
  claim identical(result.scenario, scenario)
  claim every at in 0..scenario.farms.size { result.is_settled(at) }
  claim result.is_fair()

  farms = scenario.farms
  ranks = ranks_by_date(farms)
  dates = ranks.keys().sorted()
  prove every farm in farms { dates.has(farm.connected) }
  var ledger = Ledger.new(scenario)
  for done, date in dates {
    invariant ledger.is_fair()
    invariant every at, farm in farms {
      if dates[..done].has(farm.connected) {
        ledger.is_settled(at)
      } else {
        ledger.allowances[at] == 0 and ledger.bottlenecks[at] is none
      }
    }

    prove not dates[..done].has(date)
    fill_rank(edit ledger, ranks[date], proof_only(date))
  }

  ledger
}

fn ranks_by_date(farms: [Farm]) -> Map<time.Date, List<Member>> {
  proved require every farm in farms { full_output(farm.turbines) <= max_kw }
  claim every date, rank in result { is_rank_of(farms, rank, date) }
  claim every at, farm in farms {
    result.has(farm.connected) and result[farm.connected].any(member => member.at == at)
  }

  var ranks = Map<time.Date, List<Member>>()
  for at, farm in farms {
    invariant every date, rank in ranks { is_rank_of(farms, rank, date) }
    invariant every done in 0..at {
      ranks.has(farms[done].connected)
        and ranks[farms[done].connected].any(member => member.at == done)
    }

    ranks.get_or_insert(farm.connected, []).push(Member { at, full_kw: Kilowatts(farm.full_kw()) })
  }

  ranks
}

// Each member stands for a farm that was connected on `date`.
spec fn is_rank_of(farms: [Farm], rank: [Member], date: time.Date) -> Bool {
  every member in rank {
    0 <= member.at < farms.size
      and farms[member.at].connected == date
      and member.full_kw == full_output(farms[member.at].turbines)
  }
}

// Only the farms that were connected on `date` differ.
spec fn only_rank_changed(before: Ledger, after: Ledger, date: time.Date) -> Bool {
  identical(before.scenario, after.scenario) and every at, farm in before.scenario.farms {
    farm.connected == date
      or (after.allowances[at] == before.allowances[at]
        and after.bottlenecks[at] == before.bottlenecks[at])
  }
}

// The rank has all the farms that were connected on `date`, and it's their turn in a fair ledger.
spec fn can_rise(ledger: Ledger, rank: [Member], date: time.Date) -> Bool {
  is_rank_of(ledger.scenario.farms, rank, date)
    and ledger.is_turn_of(date)
    and ledger.is_fair()
    and every at, farm in ledger.scenario.farms {
      farm.connected != date or rank.any(member => member.at == at)
    }
}

// No member is above the level, and each is as near to it as its turbines and bottleneck permit.
spec fn is_at_level(ledger: Ledger, rank: [Member], level: Level) -> Bool {
  every member in rank { ledger.has_taken(member.at, member.share_kw(level)) }
}

spec fn has_totals(ledger: Ledger, rank: [Member]) -> Bool {
  every member in rank { ledger.totals.has(member.at) }
}

// Raises the rank's farms together. Each time that a cable fills, the farms that it holds back stay
// where they are, and the others go on.
fn fill_rank(edit ledger: Ledger, rank: [Member], date: ProofOnly<time.Date>) {
  proved require can_rise(ledger, rank, date), is_at_level(ledger, rank, 0)
  proved require every member in rank { ledger.bottlenecks[member.at] is none }
  claim only_rank_changed(old ledger, ledger, date) and ledger.is_fair()
  claim every member in rank { ledger.is_settled(member.at) }

  // Totals can be costly, and a rank that fits whole needs none.
  if has_room(ledger, rank, full_level) { return offer_level(edit ledger, rank, full_level, date) }

  ledger.prepare_to_cut(rank.map(member => member.at))
  var reached: Level = 0
  while first_overload(ledger, rank, reached) is some(level) {
    decreases full_level - reached

    // Between passes, no farm has gone ahead of the others.
    invariant ledger.is_fair() and is_at_level(ledger, rank, reached)

    // Everyone gets the level that fits before anyone takes the last of the room.
    proof shares_rise(rank, reached, level - 1)
    offer_level(edit ledger, rank, level - 1, date)
    offer_in_turn(edit ledger, rank, level, date)
    reached = level
  }

  offer_level(edit ledger, rank, full_level, date)
}

// The load that the members would add to a cable by rising to the level.
spec fn added_load(ledger: Ledger, rank: [Member], level: Level, cable: Text) -> Int {
  claim result >= 0

  rank.sum(member => ledger.added_load(member.at, member.share_kw(level), cable))
}

spec fn level_fits(ledger: Ledger, rank: [Member], level: Level) -> Bool {
  every cable, room in ledger.room { added_load(ledger, rank, level, cable) <= room }
}

// Raises the rank to a level that the cables have room for, so the order makes no difference.
fn offer_level(edit ledger: Ledger, rank: [Member], level: Level, date: ProofOnly<time.Date>) {
  proved require can_rise(ledger, rank, date), level_fits(ledger, rank, level)
  proved require level == full_level or has_totals(ledger, rank)
  proved require every member in rank { ledger.allowances[member.at] <= member.share_kw(level) }
  claim only_rank_changed(old ledger, ledger, date)
  claim ledger.bottlenecks == old ledger.bottlenecks
  claim ledger.is_fair() and is_at_level(ledger, rank, level)
  claim if level == full_level {
    every member in rank { ledger.is_settled(member.at) }
  }

  for done, member in rank {
    invariant only_rank_changed(old ledger, ledger, date)
    invariant ledger.bottlenecks == old ledger.bottlenecks
    invariant every other in rank {
      (old ledger).allowances[other.at] <= ledger.allowances[other.at] <= other.share_kw(level)
    }

    invariant every cable, room in ledger.room {
      added_load(old ledger, rank[done..], level, cable) <= room
    }

    share_kw = member.share_kw(level)
    prove every cable: Text {
      added_load(old ledger, rank[done..], level, cable)
        == (old ledger).added_load(member.at, share_kw, cable)
          + added_load(old ledger, rank[done + 1..], level, cable)
    }

    prove every cable: Text {
      ledger.added_load(member.at, share_kw, cable)
        <= (old ledger).added_load(member.at, share_kw, cable)
    }

    ledger.offer(member.at, share_kw)
  }
}

// Offers the rank one more level, which the cables may not have room for.
fn offer_in_turn(edit ledger: Ledger, rank: [Member], level: Level, date: ProofOnly<time.Date>) {
  proved require can_rise(ledger, rank, date), level > 0, is_at_level(ledger, rank, level - 1)
  proved require has_totals(ledger, rank)
  claim only_rank_changed(old ledger, ledger, date)
  claim ledger.is_fair() and is_at_level(ledger, rank, level)

  queue = queue_for(level, rank)
  prove every member in queue { ledger.is_next_step(member.at, member.share_kw(level)) } by {
    starts_as_next(ledger, rank, member, level, date)
  }

  for done, member in queue {
    invariant ledger.is_fair() and is_at_level(ledger, queue[..done], level)
    invariant every other in rank {
      other.rises_at(level) or ledger.has_taken(other.at, other.share_kw(level))
    }

    invariant every later in done..queue.size {
      ledger.allowances[queue[later].at] <= queue[later].share_kw(level)
        and ledger.is_next_step(queue[later].at, queue[later].share_kw(level))
    }

    spec before = ledger
    ledger.offer(member.at, member.share_kw(level))
    prove every later in done + 1..queue.size {
      ledger.is_next_step(queue[later].at, queue[later].share_kw(level))
    } by {
      stays_next(before, ledger, member, queue[later], level, date)
    }
  }
}

// The members whose shares rise at this level, in the order in which they may take the room.
fn queue_for(level: Level, rank: [Member]) -> List<Member> {
  claim every member in result { rank.has(member) and member.rises_at(level) }
  claim every member in rank { result.has(member) or not member.rises_at(level) }
  claim every j in 0..result.size {
    every i in 0..j { not result[j].goes_before(result[i], level) }
  }

  var queue = rank.filter(member => member.rises_at(level))
  queue.sort_with((a, b) => a.goes_before(b, level))
  queue
}

// The lowest level above `reached` that the cables have no room for, if there is one.
fn first_overload(ledger: Ledger, rank: [Member], reached: Level) -> Level? {
  proved require is_at_level(ledger, rank, reached), has_totals(ledger, rank)

  // Keep this apart from the next claim, or `stet add` warns that `fill_rank` may not end.
  claim if result is some(level) { level > reached }
  claim level_fits(ledger, rank, if result is some(level) { level - 1 } else { full_level })

  rising = rank.filter(member => ledger.bottlenecks[member.at] is none)
  prove every level: Level, cable: Text {
    added_load(ledger, rising, level, cable) == added_load(ledger, rank, level, cable)
  }

  prove every cable: Text { added_load(ledger, rank, reached, cable) == 0 }
  if reached == full_level or has_room(ledger, rising, full_level) { return none }

  var fits: Level = reached, overloads: Level = full_level
  while overloads - fits > 1 {
    invariant reached <= fits < overloads and level_fits(ledger, rank, fits)

    middle = (fits + overloads) / 2
    if has_room(ledger, rising, middle) { fits = middle } else { overloads = middle }
  }

  overloads
}

// Whether all of these farms could rise to the level at once.
fn has_room(ledger: Ledger, rising: [Member], level: Level) -> Bool {
  proved require every member in rising {
    ledger.knows_at_most(member.at, member.share_kw(level))
      and ledger.bottlenecks[member.at] is none
  }

  // A needless false wouldn't change the plan, but could make `fill_rank` try every level.
  claim result == level_fits(ledger, rising, level)

  var needed = Map<Text, Int>()
  for done, member in rising {
    invariant every cable, room in ledger.room {
      (needed.get(cable) else 0) == added_load(ledger, rising[..done], level, cable) <= room
    }

    farm = ledger.scenario.farms[member.at]
    share_kw = member.share_kw(level)
    extra_kw = ledger.at_most(member.at, share_kw) - ledger.allowances[member.at]
    prove max(extra_kw, 0) == ledger.gain_kw(member.at, share_kw)
    prove every cable: Text {
      added_load(ledger, rising[..done + 1], level, cable)
        == added_load(ledger, rising[..done], level, cable)
          + max(extra_kw, 0) * load_per_kw(farm, cable)
    }

    if extra_kw <= 0 { continue }
    for cable, fraction in farm.fractions {
      invariant every name, room in ledger.room {
        (needed.get(name) else 0)
          == added_load(ledger, rising[..done], level, name)
            + (if _rest.has(name) { 0 } else { extra_kw * load_per_kw(farm, name) })
          <= room
      }

      edit load = needed.get_or_insert(cable, 0)
      load += extra_kw * fraction.units
      if load > ledger.room[cable] {
        prove added_load(ledger, rising[..done + 1], level, cable)
          <= added_load(ledger, rising, level, cable)
        return false
      }
    }
  }

  true
}
