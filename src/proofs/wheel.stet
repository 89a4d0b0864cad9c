// What ties the truck in wheel.stet to the meaning of its events in travel.stet.
part of wheel

spec fn GunState.nozzle(self) -> Nozzle {
  match self {
    :unassigned => Nozzle { assignment: none, is_open: false }
    :closed(assignment) => Nozzle { assignment, is_open: false }
    :open(assignment, _) => Nozzle { assignment, is_open: true }
  }
}

spec fn Truck.state(self) -> State {
  State {
    nanometers: @odometer.nanometers,
    calibration: @odometer.calibration,
    guns: @guns[..].map(gun => gun.nozzle()),
  }
}

spec fn Truck.here(self) -> Int { @odometer.offset() }

// Counts the strokes that are recorded, and those that open guns have yet to end.
spec fn Truck.layers(self, spot: Spot) -> Int {
  layers_in(@track.strokes, spot) + unfinished(@guns[..], @here(), spot)
}

spec fn unfinished(guns: [GunState], here: Int, spot: Spot) -> Int {
  guns.count(gun => gun is :open(_, since) and gun.nozzle().sweeps(since, here, spot))
}

// The truck has gone just one way since each unfinished stroke began.
spec fn Truck.has_not_turned(self) -> Bool {
  every gun in @guns {
    if gun is :open(_, since) {
      if @leg.is_backing() { @here() <= since } else { since <= @here() }
    }
  }
}

spec fn GunState.restarted(self, here: Offset) -> GunState {
  if self is :open(assignment, _) { :open(assignment, since: here) } else { self }
}

// The truck has done just what the event means.
spec fn Truck.comes_after(self, before: Truck, event: Event) -> Bool {
  @state() == before.state().after(event)
    and @has_not_turned()
    and @track.seen()
      == before.track.seen() + (if event is :marker(number) { [(number, @here())] } else { [] })
    and every spot: Spot {
      @layers(spot)
        == before.layers(spot)
          + before.state().guns.count(gun => gun.sweeps(before.here(), @here(), spot))
    }
}

// Going on in the same direction adds to each unfinished stroke just what its gun goes over.
proof fn strokes_grow(guns: [GunState], from: Int, to: Int, spot: Spot) {
  require every gun in guns {
    if gun is :open(_, since) { since <= from <= to or to <= from <= since }
  }

  claim unfinished(guns, to, spot)
    == unfinished(guns, from, spot)
      + guns.map(gun => gun.nozzle()).count(gun => gun.sweeps(from, to, spot))

  if guns.size > 0 { strokes_grow(guns[..guns.size - 1], from, to, spot) }
}
