// Small drawings that several views share. Those that go inside an SVG are centered on the origin.
import icons { Icon }
import ../crew { crew }
import ../rules/puzzle { max_stars }
import ../rules/valley { Wind }

pub view Emblem(id: Int) {
  <path class="emblem" d={crew(id).emblem}/>
}

// Degrees clockwise from north.
pub table bearing(wind: Wind) -> Int {
  :calm or :north => 0
  :northeast      => 45
  :east           => 90
  :southeast      => 135
  :south          => 180
  :southwest      => 225
  :west           => 270
  :northwest      => 315
}

// A balloon as it looks from the side.
pub const envelope = "M-7 18C-12 8-28 0-28-16a28 26 0 0 1 56 0C28 0 12 8 7 18Z"
pub const crest_y = -15
pub const basket_y = 27

// Moves the envelope's crest sideways by the nudge, and leaves the basket where it is. The rows are
// so close that a basket which moved would be over another square.
pub fn leaning(nudge: Int) -> Text {
  slope = F64(nudge) / F64(crest_y - basket_y)
  "matrix(1 0 {slope.to_fixed(3)} 1 {(-slope * F64(basket_y)).to_fixed(2)} 0)"
}

pub view Sandbag() {
  <path class="sandbag" d="M-2-4C-7 0-6 7 0 7S7 0 2-4L3.5-7h-7ZM-2-4h4"/>
}

pub view Stars(count: Int) {
  <span class="stars" role="img" aria-label="{count} of {max_stars} stars">
    for star in 0..max_stars {
      <Icon name={icons.star} class={if star < count { "star earned" } else { "star" }}/>
    }
  </span>
}
