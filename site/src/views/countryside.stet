// The map's background: farmland ringed by mountains. None of it affects the game.
import random
import ../rules/valley { Square, all_squares, column_letter, columns, rows }
import ../scene/projection { map_margin, on_map, picture_height, picture_width, pose_over, whole }

type Land = meadow | pasture | wheat | furrows | orchard | wood | pond | farm

// Plain land is listed more than once, so that there's more of it.
const land_mix: List<Land> = [
  :meadow, :meadow, :meadow, :pasture, :pasture, :wheat, :wheat, :furrows, :furrows, :orchard,
  :wood, :wood, :pond, :farm,
]

// A puzzle's title decides its land, so it looks the same at every visit.
fn survey(title: Str) -> List<(Square, Land)> {
  var rng = random.new(title.bytes.sum(byte => Int(byte)))
  var plots = List<(Square, Land)>()
  for square in all_squares() { plots.push((square, land_mix[rng.below(land_mix.size)])) }
  plots
}

pub view Countryside(title: Str) {
  <rect class="foothills" width={picture_width} height={picture_height}/>
  <rect
    class="hedges"
    x={map_margin - 3}
    y={map_margin - 3}
    width={columns * whole + 6}
    height={rows * whole + 6}
    rx="12"
  />
  for i, (square, land) in survey(title) key i {
    <g transform={on_map(pose_over(square)).translation()}><Plot land={land}/></g>
  }
  <Mountains/>
}

view Plot(land: Land) {
  <rect class="land-{land.name}" x="-48" y="-48" width="96" height="96" rx="8"/>
  match land {
    :meadow => <path class="grain" d="M-30-22l-3-6m3 6v-8m0 8l3-6M24 32l-3-6m3 6v-8m0 8l3-6"/>
    :pasture => <path class="sheep" d="M22-30h4M32-18h4M-32 28h4"/>
    :wheat => <path class="grain" d="M-32-40v80m16 0v-80m16 0v80m16 0v-80m16 0v80"/>
    :furrows => <path class="grain" d="M-40-32h80m0 16h-80m0 16h80m0 16h-80m0 16h80"/>
    :orchard => <path class="fruit-trees" d="M-28-28h57M-28 0h57M-28 28h57"/>
    :wood => <path class="trees" d="M-30-28h0M-12-33h0M-32-9h0M-15-15h0M30 30h0M13 33h0"/>
    :pond => <path class="water" d="M2 24c-2-12 12-12 17-18s21-4 20 11-9 22-21 21S3 32 2 24Z"/>
    :farm => {
      <path class="trees" d="M-30-31h0"/>
      <path class="roof" d="M10-38h28v16H10ZM26-17h12v16H26Z"/>
      <path class="grain" d="M12-30h24M32-15v12"/>
    }
  }
}

// Peaks stand at the grid's lines, which leaves the gaps between them for the squares' names.
view Mountains() {
  for column in 0..=columns {
    <Peaks x={map_margin + column * whole} y={map_margin - 7}/>
    <Peaks x={map_margin + column * whole} y={picture_height - 4}/>
  }
  for row in 1..rows {
    for x in [18, picture_width - 18] {
      <Peak x={x + 2} y={map_margin + row * whole - 4}/>
      <Peak x={x - 2} y={map_margin + row * whole + 26}/>
    }
  }
  for column in 0..columns {
    x = on_map(pose_over(Square { column, row: 0 })).x
    <text x={x} y="20">{column_letter(column)}</text>
    <text x={x} y={picture_height - 18}>{column_letter(column)}</text>
  }
  for row in 0..rows {
    y = on_map(pose_over(Square { column: 0, row })).y
    <text x="19" y={y}>"{row + 1}"</text>
    <text x={picture_width - 19} y={y}>"{row + 1}"</text>
  }
}

view Peaks(x: Int, y: Int) {
  <Peak x={x - 17} y={y}/>
  <Peak x={x + 17} y={y}/>
  <Peak x={x} y={y - 2}/>
}

view Peak(x: Int, y: Int) {
  <g transform="translate({x} {y})">
    <path class="rock" d="M-17 0 0-27 17 0Z"/>
    <path class="crag" d="M4 0 0-27 17 0Z"/>
    <path class="snow" d="M-6-17.5 0-27 6-17.5 2-19 0-15-3-19Z"/>
  </g>
}
