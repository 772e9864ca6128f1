// The side view's background: the layers of wind, and the ground below them.
import ../rules/fleet { Height, Winds, layers }
import ../rules/valley { Square, Wind, column_letter, columns, rows }
import ../scene/projection {
  Pose, horizon, in_side_view, layer_depth, on_ground, picture_height, picture_width, pose_over,
  whole,
}
import ../words
import ./art { bearing }

const key_width = 132

pub view Sky(winds: Winds) {
  for height in 0..layers { <Layer height={height} wind={winds[height]}/> }
  <Ground/>
}

view Layer(height: Height, wind: Wind) {
  live middle = in_side_view(Pose { east: 0, north: 0, up: height * whole }).y

  <g class="layer height-{height} blowing-{wind.name}" transform="translate(0 {@middle})">
    <rect class="air" y={-layer_depth / 2} width={picture_width} height={layer_depth + 1}/>
    <Cloud x={210 + height * 131 % 190} y={-14} delay={height * 3}/>
    <Cloud x={470 + height * 83 % 150} y={22} delay={height * 3 + 7}/>
    <rect class="key" y={-layer_depth / 2} width={key_width} height={layer_depth}/>
    <path class="boundary" d="M0 {-layer_depth / 2}h{picture_width}"/>
    <g transform="translate(33 -12)"><Vane wind={wind}/></g>
    <text class="load" x="62" y="-11">{words.load(height)}</text>
    <text class="wind" x="12" y="27">{words.wind(wind)}</text>
  </g>
}

// The arrow points as it would on the map, with north at the top.
view Vane(wind: Wind) {
  <circle class="dial" r="22"/>
  if wind == :calm {
    <circle class="stillness" r="7"/>
  } else {
    <path class="needle" d="M0-16 11-1H4V15H-4V-1H-11Z" transform="rotate({bearing(wind)})"/>
  }
}

view Cloud(x: Int, y: Int, delay: Int) {
  <g transform="translate({x} {y})">
    <path
      class="cloud"
      style.animation-delay="{-delay}s"
      d="M-34 10a9 9 0 0 1 2-18a14 14 0 0 1 25-7a12 12 0 0 1 21 6a10 10 0 0 1 14 3a8 8 0 0 1 2 16Z"
    />
  </g>
}

view Ground() {
  <g transform="translate(0 {horizon})">
    <path
      class="far-hills"
      d="M132 2V-12l40-14 36 13 52-20 60 23 46-14 50 12 62-22 58 21 52-13 46 12 46-15V2Z"
    />
    <rect class="earth" width={picture_width} height={picture_height - horizon}/>
    <text class="caption" x="15" y="13">"Side view,"</text>
    <text class="caption" x="15" y="30">"facing north"</text>
  </g>
  for column in 0..columns {
    for row in 0..rows {
      <path
        class="plot"
        class.odd={(column + row) % 2 == 1}
        transform={on_ground(pose_over(Square { column, row })).translation()}
        d={plot_outline}
      />
    }
    foot = on_ground(pose_over(Square { column, row: 0 }))
    <text class="name" x={foot.x - 14} y={foot.y + 23}>{column_letter(column)}</text>
  }
  for row in 0..rows {
    edge = on_ground(pose_over(Square { column: 0, row }))
    <text class="name row" x={edge.x - 62 + 2 * row} y={edge.y}>"{row + 1}"</text>
  }
}

// One square of the ground, as it looks from the side.
pub const plot_outline = "M-45 8h76l14-16h-76Z"
