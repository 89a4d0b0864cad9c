// Follows and places every pass of a log.
import ./log { Heading, Line, Log, Name, Road }
import ./placing { Placement }
import ./wheel { Spray }

pub data SurveyedRoad { name: Name, lines: List<Line>, passes: List<SurveyedPass> }

pub data SurveyedPass {
  job: Name,
  number: Int,  // from 1 in each job
  heading: Heading,
  by_wheel: Int,  // the length sprayed, as the wheel alone measured it
  placement: Placement,
}

pub data BadPass { road: Name, job: Name, number: Int, cause: wheel.BadEvent }

pub fn BadPass.message(self) -> Text {
  "{@road}, job {@job}, pass {@number}, event {@cause.event}: {@cause.fault.message}"
}

pub fn survey(log: Log) -> List<SurveyedRoad> { log.roads.map(road => survey_road(road)) }

fn survey_road(road: Road) -> SurveyedRoad {
  var passes = List<SurveyedPass>()
  for job in road.jobs {
    for at, pass in job.passes {
      number = at + 1
      track = wheel.follow(pass, road.lines.size) catch cause {
        fail BadPass { road: road.name, job: job.name, number, cause }
      }

      passes.push(SurveyedPass {
        job: job.name,
        number,
        heading: pass.heading,
        by_wheel: total_length(track.sprays),
        placement: placing.place(track, pass.heading, road.markers),
      })
    }
  }

  SurveyedRoad { name: road.name, lines: road.lines, passes }
}

pub fn total_length(sprays: [Spray]) -> Int { sprays.sum(spray => spray.span.length()) }

pub spec fn placed_by(passes: [SurveyedPass]) -> [Spray] {
  passes.flat_map(pass => if pass.placement is :placed(placed) { placed } else { [] })
}

pub fn SurveyedRoad.placed_sprays(self) -> List<Spray> {
  claim result == placed_by(@passes)

  var sprays = List<Spray>()
  for pass in @passes {
    if pass.placement is :placed(placed) { sprays.extend(placed) }
  }

  sprays
}
