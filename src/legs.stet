// Divides the paint that one pass laid on one line into coats.
import ./log { Heading }
import ./paint { Coat }
import ./placing { Spray }

// Takes the sprays in the order in which they were laid.
pub fn into_coats(sprays: [Spray], heading: Heading) -> List<Coat> {
  // Each spray is in exactly one coat.
  claim result.flat_map(coat => coat) == sprays.map(spray => spray.span)

  legs = sprays.chunks_by(spray => spray.leg)
  var coats = List<Coat>(), previous: Reach? = none
  for at, leg in legs {
    invariant coats.flat_map(coat => coat)
      == legs[..at].flat_map(done => done).map(spray => spray.span)

    spans = leg.map(spray => spray.span)
    reach = reach_of(leg, heading)

    // Each leg of a coat is beyond the one before, so its last leg has its far end.
    if previous is some(last) and reach.continues(last) {
      coats[coats.size - 1].append(spans)
    } else {
      coats.push(spans)
    }

    previous = reach
  }

  coats
}

// The ends of a leg's paint. `sign` is the way that it moved along the road, and the ends are
// positions times that, so that they grow as it goes.
data Reach { sign: Int, near: Int, far: Int }

fn Reach.continues(self, earlier: Reach) -> Bool { @sign == earlier.sign and @near >= earlier.far }

// Guns have different setbacks, so any of a leg's sprays can make either end.
fn reach_of(leg: [Spray], heading: Heading) -> Reach {
  var start = leg[0].span.start, end = leg[0].span.end
  for spray in leg {
    start = min(start, spray.span.start)
    end = max(end, spray.span.end)
  }

  sign = if leg[0].leg.is_backing() { -heading.sign } else { heading.sign }
  Reach { sign, near: min(sign * start, sign * end), far: max(sign * start, sign * end) }
}
