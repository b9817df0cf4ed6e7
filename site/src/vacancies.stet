// The places on the screen that something has just left. Times are in milliseconds.
import page { Rect }
import ./rules/plane { Point }

// How long it takes a finger to notice that its target has gone.
const grace = 1000.0

data Vacancy { box: Rect, until: F64 }

pub type Vacancies { recent: List<Vacancy> = [] }

pub fn Vacancies.new() -> Vacancies { Vacancies {} }

pub fn Vacancies.add(edit self, box: Rect, now: F64) {
  // From now on, it covers this box for one second, whatever it covered before, and nothing else.
  claim every pixel: Point {
    every time: F64 {
      if time >= now {
        @covers(pixel, time)
          == ((old self).covers(pixel, time)
            or (box.x <= pixel.x <= box.x + box.width
              and box.y <= pixel.y <= box.y + box.height
              and time < now + 1000.0))
      }
    }
  }

  @recent.retain(vacancy => vacancy.until > now)
  @recent.push(Vacancy { box, until: now + grace })
}

pub fn Vacancies.covers(self, pixel: Point, time: F64) -> Bool {
  @recent.any(vacancy => time < vacancy.until and is_in(vacancy.box, pixel))
}

fn is_in(box: Rect, pixel: Point) -> Bool {
  box.x <= pixel.x <= box.x + box.width and box.y <= pixel.y <= box.y + box.height
}
