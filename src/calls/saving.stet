// The call list as a file has it. A file spells out a departure in separate fields.
part of calls

pub Calls is Json { believed as "last_heard" }

pub data SavedPosition {
  booking: Booking,
  standing: Standing,
  // It has left, for any reason.
  is_released: Bool = false,
  deadline: Day? = none,
  is_cleared: Bool = false,
}

pub Position is StandIn {
  fn stand_in(self) -> SavedPosition {
    SavedPosition {
      booking: @booking,
      standing: @standing,
      is_released: @departure is not none,
      deadline: @deadline,
      is_cleared: @departure is some(:cleared),
    }
  }

  fn from_stand_in(take saved: SavedPosition) -> Position? {
    SavedPosition { booking, standing, is_released, deadline, is_cleared } = saved
    departure: HeardDeparture? = match (is_cleared, is_released) {
      (true, _) => :cleared
      (false, true) => :released
      (false, false) => none
    }

    Position { booking, standing, deadline, departure }
  }
}

pub data SavedRelease {
  id: HoldId,
  event: EventId,
  heard: Position,
  missed: Day? = none,
  is_cleared: Bool = false,
}

pub Release is StandIn {
  fn stand_in(self) -> SavedRelease {
    SavedRelease {
      id: @id,
      event: @event,
      heard: @heard,
      missed: if @departure is :lapsed(deadline) { deadline } else { none },
      is_cleared: @departure is :cleared,
    }
  }

  fn from_stand_in(take saved: SavedRelease) -> Release? {
    SavedRelease { id, event, heard, missed, is_cleared } = saved
    departure: Departure = match (is_cleared, missed) {
      (true, _) => :cleared
      (false, some(deadline)) => :lapsed(deadline)
      (false, none) => :released
    }

    Release { id, event, heard, departure }
  }
}

pub proof fn a_departure_reads_back(place: Position, release: Release) {
  claim Position.from_stand_in(place.stand_in()) == place
  claim Release.from_stand_in(release.stand_in()) == release
}

pub proof fn no_saved_departure_is_refused(place: SavedPosition, release: SavedRelease) {
  claim Position.from_stand_in(place) is not none
  claim Release.from_stand_in(release) is not none
}
