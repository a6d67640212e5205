// The rules that `Game.run_summer` is proved to keep, in the order that it claims them. None of
// this runs, and it stays apart from the code that it checks, or one slip would change both.
//
// In each, `spring` is the game before the summer, and `self` is the game after it.
part of game

spec fn Game.last_report(self) -> Summer {
  require not @summers.is_empty()

  @summers[@summers.size - 1]
}

// ---- The logbook

// The report is for this year, and the outlook that was forecast. The boats stay as they were
// chosen, and no relocated chick is left over.
spec fn Game.adds_one_year_and_one_report(self, spring: Game) -> Bool {
  report = @last_report()
  @colony.year == spring.colony.year + 1
    and identical(@summers, spring.summers + [report])
    and report.year == spring.colony.year
    and report.outlook == spring.outlook()
    and @boats == spring.boats
    and @fostered.is_empty()
}

// These are the counts that the win is read from.
spec fn Game.census_is_true(self) -> Bool {
  @last_report().census == Census {
    pairs: @colony.nests.size,
    natives: native_nesters(@colony.birds),
    decoys: @grounds.fixtures.count((_, fixture) => fixture.kind == :decoy),
  }
}

spec fn native_nesters(birds: [Bird]) -> Int {
  birds.count(bird => bird.status is :nesting(_) and bird.parents is not none)
}

// ---- Storms

// It has the same year and wind in both springs, and the next is two or three years later.
spec fn Game.storm_comes_as_announced(self, spring: Game) -> Bool {
  is_calm = spring.wind() is none
  @last_report().storm?.wind == spring.wind()
    and (@wind() is not none) == (spring.warning() is not none and is_calm)
    and (if @wind() is not none { @warning() == spring.warning() })
    and if is_calm {
      @next_storm_year() == spring.next_storm_year()
    } else {
      2 <= @next_storm_year() - spring.colony.year <= 3
    }
}

// A storm wrecks all that was marked, and the report says what that was. Without one, all that the
// warden built is still there next spring.
spec fn Game.wrecks_just_what_was_marked(self, spring: Game) -> Bool {
  report = @last_report()
  (every spot: Spot {
    report.wrecked(spot) == spring.threat_this_summer().victims.has(spot)
  })
    and (if report.storm is some(damage) {
      damage.accounts_for(spring.grounds, @grounds, spring.fostered)
    })
    and if spring.wind() is none { identical(@grounds, spring.grounds) }
}

// The chicks that the warning gave up for lost are just those that a storm takes this summer.
spec fn Game.takes_just_the_doomed_chicks(self, spring: Game) -> Bool {
  every spot: Spot {
    spring.doomed_chicks().has(spot)
      == (@last_report().storm is some(damage) and damage.chicks_lost.has(spot))
  }
}

// They're just the pairs that came through the winter and then lost their burrows.
spec fn Game.names_the_pairs_driven_out(self, spring: Game) -> Bool {
  report = @last_report()
  damage = report.storm else return true
  (every spot, pair in damage.driven_out {
    damage.wrecked.has(spot) and spring.colony.nests.get(spot) == pair and report.wintered(pair)
  })
    and every spot, pair in spring.colony.nests {
      if damage.wrecked.has(spot) and report.wintered(pair) { damage.driven_out.get(spot) == pair }
    }
}

// ---- Birds

// The report says who came home, who was lost and who was given up, and names each of them once.
spec fn Game.names_who_came_and_went(self, spring: Game) -> Bool {
  report = @last_report()
  (every i, bird in spring.colony.birds { report.is_true_of(bird, @colony.birds[i]) })
    and colony.is_roll(report.returned, spring.colony)
    and colony.is_roll(report.lost, spring.colony)
    and colony.is_roll(report.given_up, spring.colony)
}

// There has to be a decoy to see, or a pair that came through the winter and any storm.
spec fn Game.none_lands_on_an_empty_island(self, spring: Game) -> Bool {
  report = @last_report()
  report.returned.is_empty()
    or report.census.decoys > 0
    or any spot, pair in spring.colony.nests { report.wintered(pair) and not report.wrecked(spot) }
}

// ---- Burrows

// Each took the best that was left, as the warden's own boats and works made it. While a burrow
// would suit them, no pair is turned away, and no two birds that could pair are left standing
// about.
spec fn Game.new_pairs_take_the_best_burrows(self, spring: Game) -> Bool {
  report = @last_report()
  (land, chicks) = (@habitat(), spring.spared_chicks())
  land.was_settled_in_turn(report.settled, chicks)
    and if land.choose_burrow(chicks) is not none {
      report.homeless == 0 and homes.are_all_paired(@colony.birds)
    }
}

// Every other pair is the one that was there before. No pair loses its burrow, unless the report
// says that it left, that the burrow was wrecked, or that one of the two was lost.
spec fn Game.other_pairs_keep_their_burrows(self, spring: Game) -> Bool {
  report = @last_report()
  (every spot, pair in @colony.nests {
    report.settled.has(spot) or spring.colony.nests.get(spot) == pair
  })
    and every spot, pair in spring.colony.nests {
      @colony.nests.get(spot) == pair
        or report.abandoned.has(spot)
        or report.wrecked(spot)
        or not report.wintered(pair)
    }
}

// Whether a pair leaves is judged by the warden's own boats and works too.
spec fn Game.leaving_is_judged_once(self, spring: Game) -> Bool {
  homes.find_homes.calls.size == 1
    and every homes.find_homes(_, works, landings, _, _) returned housing {
      identical(works, @grounds)
        and landings == spring.boats
        and @last_report().abandoned == housing.abandoned
    }
}

// ---- Broods

// So does each relocated chick, unless its burrow was wrecked. A pair that was driven out has no
// egg, and nothing is raised in a burrow that's gone.
spec fn Game.each_pair_has_one_brood(self, spring: Game) -> Bool {
  report = @last_report()
  (every spot: Spot {
    report.broods.has(spot)
      == if @colony.nests.get(spot) is some(pair) {
        not report.driven_out().has(pair)
      } else {
        spring.fostered.has(spot) and not report.wrecked(spot)
      }
  })
    and every spot, brood in report.broods {
      @grounds.holds(spot, :burrow)
        and if brood.parents is some(pair) { not report.driven_out().has(pair) }
    }
}

// They're drawn once, for the island as it stands and the outlook that was forecast.
spec fn Game.fates_follow_the_risks(self, spring: Game) -> Bool {
  report = @last_report()
  season.raise_broods.calls.size == 1
    and (every season.raise_broods(_, _, land, weather, _) returned drawn {
      land == @habitat() and weather == spring.outlook() and identical(drawn, report.broods)
    })
    and every spot, brood in report.broods {
      season.is_possible(brood, @habitat().rate(spot), spring.outlook())
    }
}

spec fn Game.bands_just_the_fledglings(self, spring: Game) -> Bool {
  report = @last_report()
  (banded, birds) = (spring.colony.birds.size, @colony.birds)
  birds.size == banded + report.broods.count((_, brood) => brood.fate == :fledged)
    and every i in banded..birds.size {
      chick = birds[i]
      chick.fledged == spring.colony.year
        and chick.status == :at_sea
        and report.broods.get(chick.birthplace) == Brood { parents: chick.parents, fate: :fledged }
    }
}

// That chick was either relocated there or is its pair's own.
spec fn Game.a_burrow_fledges_at_most_one_chick(self, spring: Game) -> Bool {
  (banded, birds) = (spring.colony.birds.size, @colony.birds)
  every later in banded..birds.size {
    chick = birds[later]
    (every earlier in banded..later { birds[earlier].birthplace != chick.birthplace })
      and if chick.parents is some(pair) {
        @colony.nests.get(chick.birthplace) == pair
      } else {
        spring.fostered.has(chick.birthplace) and not @last_report().wrecked(chick.birthplace)
      }
  }
}

// ---- Money

// Each is paid for in the first summer that reaches it, and never again.
spec fn Game.milestones_are_paid_once(self, spring: Game) -> Bool {
  report = @last_report()
  every goal: Milestone {
    is_new = report.reaches(goal) and not spring.summers.any(past => past.milestones.has(goal))
    report.milestones.count(listed => listed == goal) == if is_new { 1 } else { 0 }
  }
}

spec fn Game.fund_gains_what_is_reported(self, spring: Game) -> Bool {
  report = @last_report()
  awards = report.milestones.sum(goal => goal.award)
  report.visitors == funding.visitors(@habitat(), spring.outlook())
    and report.donations == report.visitors * funding.gift_per_visitor
    and report.grant == funding.grant(spring.colony.year)
    and @fund == spring.fund + report.grant + report.donations + awards
}
