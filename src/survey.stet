// Follows and places every pass of a log.
part proofs/survey

import ./log { Heading, Line, Log, Name, Pass, Road }
import ./paint { Position }
import ./placing { Placement, Spray }
import ./travel { Spot }
import ./wheel { Stroke, Track }

pub data SurveyedRoad { name: Name, lines: List<Line>, passes: List<SurveyedPass> }

pub data SurveyedPass {
  job: Name,
  number: Int,  // from 1 in each job
  heading: Heading,
  by_wheel: Int,  // the length sprayed, as the wheel alone measured it
  placement: Placement,
}

pub data BadPass { road: Name, job: Name, number: Int, cause: wheel.BadEvent }

pub fn BadPass.message(self) -> Text {
  "{@road}, job {@job}, pass {@number}, event {@cause.event}: {@cause.fault.message}"
}

// The pass went past a known marker, and each is just where the wheel says, if it began at `start`.
spec fn begins_at(start: Int, pass: Pass, road: Road) -> Bool {
  seen = travel.sightings(pass, pass.events.size)
  (any (number, _) in seen { road.markers.has(number) }) and every (number, offset) in seen {
    if road.markers.get(number) is some(position) {
      position == placing.ahead_of(start, pass.heading, offset)
    }
  }
}

spec fn layers_in(sprays: [Spray], line: Int, millimeter: Int) -> Int {
  sprays.count(spray => spray.line == line and spray.span.covers(millimeter))
}

// Each millimeter of each line has a spray for every time that an open gun went over it.
spec fn are_where_the_guns_went(placed: [Spray], start: Int, pass: Pass) -> Bool {
  every line: Int, millimeter: Position {
    layers_in(placed, line, millimeter)
      == travel.layers(pass, pass.events.size, spot_at(start, pass.heading, line, millimeter))
  }
}

// A millimeter of the road, as a truck that began at `start` sees it.
spec fn spot_at(start: Int, heading: Heading, line: Int, millimeter: Int) -> Spot {
  ahead = if heading == :up { millimeter - start } else { start - (millimeter + 1) }
  Spot { line, millimeter: ahead, setback: none }
}

// The pass is followed and placed by the rules. If its wheel is right, that's just where it
// painted.
spec fn SurveyedPass.is_true_to(self, pass: Pass, road: Road) -> Bool {
  opaque

  travel.is_possible(pass, road.lines.size)
    and (any track: Track {
      track.follows(pass)
        and @by_wheel == track.strokes.sum(stroke => stroke.span.length())
        and @placement.is_right_for(track, pass.heading, road.markers)
    })
    and every start: Position {
      if begins_at(start, pass, road) {
        @placement is :placed(placed) and are_where_the_guns_went(placed, start, pass)
      }
    }
}

spec fn are_true_to(surveyed: [SurveyedPass], logged: [Pass], road: Road) -> Bool {
  surveyed.size == logged.size and every at, pass in logged { surveyed[at].is_true_to(pass, road) }
}

spec fn SurveyedRoad.is_true_to(self, road: Road) -> Bool {
  @name == road.name
    and @lines == road.lines
    and are_true_to(@passes, road.jobs.flat_map(job => job.passes), road)
}

spec fn has_impossible_pass(road: Road) -> Bool {
  any job in road.jobs, pass in job.passes { not travel.is_possible(pass, road.lines.size) }
}

pub fn survey(log: Log) -> List<SurveyedRoad> {
  // Every pass of every job is there once, and is placed as its own events and its road's markers
  // say.
  claim if succeeds {
    result.size == log.roads.size and every at, road in log.roads { result[at].is_true_to(road) }
  }

  // A log is refused only for an event that no truck could log.
  claim if fails {
    any road in log.roads { has_impossible_pass(road) }
  }

  log.roads.map(road => survey_road(road))
}

fn survey_road(road: Road) -> SurveyedRoad {
  claim if succeeds { result.is_true_to(road) } else { has_impossible_pass(road) }

  var passes = List<SurveyedPass>()
  for done, job in road.jobs {
    for at, pass in job.passes {
      invariant are_true_to(
        passes,
        road.jobs[..done].flat_map(earlier => earlier.passes) + job.passes[..at],
        road,
      )

      passes.push(survey_pass(road, job.name, at + 1, pass))
    }
  }

  SurveyedRoad { name: road.name, lines: road.lines, passes }
}

fn survey_pass(road: Road, job: Name, number: Int, pass: Pass) -> SurveyedPass {
  claim if succeeds {
    result.is_true_to(pass, road)
  } else {
    not travel.is_possible(pass, road.lines.size)
  }

  track = wheel.follow(pass, road.lines.size) catch cause {
    fail BadPass { road: road.name, job, number, cause }
  }

  placement = placing.place(track, pass.heading, road.markers)
  prove every start: Position {
    if begins_at(start, pass, road) {
      placement is :placed(placed) and are_where_the_guns_went(placed, start, pass)
    }
  } by {
    if placement is :placed(placed) { moved_where_the_guns_went(start, track, pass, placed) }
  }

  SurveyedPass {
    job,
    number,
    heading: pass.heading,
    by_wheel: track.strokes.sum(stroke => stroke.span.length()),
    placement,
  }
}

pub fn total_length(sprays: [Spray]) -> Int { sprays.sum(spray => spray.span.length()) }

pub spec fn placed_by(passes: [SurveyedPass]) -> [Spray] {
  passes.flat_map(pass => if pass.placement is :placed(placed) { placed } else { [] })
}

pub fn SurveyedRoad.placed_sprays(self) -> List<Spray> {
  claim result == placed_by(@passes)

  var sprays = List<Spray>()
  for pass in @passes {
    if pass.placement is :placed(placed) { sprays.extend(placed) }
  }

  sprays
}
