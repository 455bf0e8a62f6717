// One batch of food, from the minute that it starts cooking until it's sold or thrown away.

// A tray is on sale from the minute `ready`, up to but not including the minute `expires`. Only
// its sales are stored. Where the rest of it is follows from the time, so it can't go out of date.
pub data Tray { started: Size, ready: Size, expires: Size, portions: Size, sold: Size = 0 }
  where started < ready < expires and sold <= portions

pub fn Tray.unsold(self) -> Size { @portions - @sold }

pub fn Tray.cooking(self, now: Int) -> Size {
  if now < @ready { @portions } else { 0 }
}

pub fn Tray.held(self, now: Int) -> Size {
  if @ready <= now < @expires { @unsold() } else { 0 }
}

pub fn Tray.discarded(self, now: Int) -> Size {
  if now >= @expires { @unsold() } else { 0 }
}
