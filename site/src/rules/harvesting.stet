// The weeks in which a stem's bunch can be cut.
import ./calendar
import ./deciding { is_undecided, is_unsettled, is_young, is_younger_than }
import ./garden { Garden }
import ./rulebook
import ./stem { most_weeks_early, most_weeks_late }

// What claims call a week that's offered for a stem's cut.
pub spec fn is_offered(garden: Garden, id: Int, week: Int) -> Bool {
  stems = garden.family.stems
  0 <= id < stems.size
    and stems[id].is_living()
    and not is_younger_than(garden, id, rulebook.flowering_age)
    and week >= stems[id].due - rulebook.most_weeks_early
    and week <= stems[id].due + rulebook.most_weeks_late
    and garden.week <= week
    and (week < rulebook.weeks_in_game or week == stems[id].due)
    and garden.week < rulebook.weeks_in_game
}

// The weeks that are offered for a stem's cut, in order. The one that it has is among them.
pub fn cut_weeks(garden: Garden, id: Int) -> List<Int> {
  claim every week: Int { result.has(week) == is_offered(garden, id, week) }

  stem = garden.family.stems.get(id) else return []
  if not stem.is_living() or is_young(garden, id) or garden.week >= calendar.last_week { return [] }
  List
    .filled_by(most_weeks_early + 1 + most_weeks_late, at => stem.due - most_weeks_early + at)
    .filter(week => week >= garden.week and (week < calendar.last_week or week == stem.due))
}

pub fn can_set_cut(garden: Garden, id: Int, week: Int) -> Bool {
  cut_weeks(garden, id).has(week) and week != garden.stem(id).cut_week()
}

// Whether a stem's bunch would be in time for the last market, if it were cut as green as it can
// be.
pub fn can_reach_market(garden: Garden, id: Int) -> Bool {
  claim result == any late in -rulebook.most_weeks_early..=rulebook.most_weeks_late {
    garden.stem(id).due + late < rulebook.weeks_in_game
  }

  // It never writes off a stem whose cut is, or could be set, in a week that has a market.
  claim every week: Int {
    if week < rulebook.weeks_in_game
        and (week == garden.stem(id).cut_week() or is_offered(garden, id, week)) {
      result
    }
  }

  garden.stem(id).due - most_weeks_early < calendar.last_week
}

// Whether any shoot that's undecided could be cut in time for the last market.
pub fn can_still_choose(garden: Garden) -> Bool {
  claim result == any id in 0..garden.family.stems.size {
    is_unsettled(garden, id) and can_reach_market(garden, id)
  }

  garden.stem_ids().any(id => is_undecided(garden, id) and can_reach_market(garden, id))
}
