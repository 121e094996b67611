// A column for each year, stacked by where a week's hours went.
import ../game
import ../rules/accounts { Year }
import ../rules/chronicle { first_year, last_year }
import ../rules/hours { Use }

const left = 40
const column_width = 20
const right = left + (last_year - first_year + 1) * column_width
const baseline = 320.0
const plot_height = 240.0

// The names of the purchases go above the plot, which has room for five before it's moved down.
const row_height = 15
const rows_that_fit = 5

fn x_of(year: Int) -> Int { left + (year - first_year) * column_width }

fn y_of(hours: Int, ceiling: Int) -> F64 { baseline - plot_height * F64(hours) / F64(ceiling) }

fn stacked(year: Year, uses: [Use]) -> Int { uses.sum(use => year.hours.rounded().spent_on(use)) }

pub view HoursChart(years: [Year], uses: [Use], chosen: Int, on.choose: Int) {
  live tallest =
    years.map(year => max(stacked(year, uses), year.hours.rounded().by_hand)).max() else 0
  live ceiling = max(@tallest.ceil_div(200), 2) * 200
  live headroom = max(years.sum(year => year.bought.size) - rows_that_fit, 0) * row_height

  <svg
    viewBox="0 {-@headroom} {right + 16} {344 + @headroom}"
    role="img"
    aria-label="Hours of work in a week, for each year"
  >
    <Axes ceiling={@ceiling}/>
    <Markers years={years} top={-@headroom}/>
    for year in years {
      <g
        class="column"
        role="presentation"
        class.chosen={year.number == chosen}
        class.planned={year.number == game.year}
        on.pointerenter={on.choose(year.number)}
        on.click={on.choose(year.number)}
      >
        <Column year={year} uses={uses} ceiling={@ceiling}/>
      </g>
    }
    <path class="by-hand" d={by_hand_line(years, @ceiling)}/>
  </svg>
}

view Column(year: Year, uses: [Use], ceiling: Int) {
  <rect
    class="backdrop"
    x={x_of(year.number)}
    y={baseline - plot_height}
    width={column_width}
    height={plot_height}
  />
  for index, use in uses key use {
    top = y_of(stacked(year, uses[..index + 1]), ceiling)
    bottom = y_of(stacked(year, uses[..index]), ceiling)
    <rect
      class="band use-{use.name}"
      x={x_of(year.number) + 1}
      y={top.to_fixed(1)}
      width={column_width - 2}
      height={(bottom - top).to_fixed(1)}
    />
  }
}

fn by_hand_line(years: [Year], ceiling: Int) -> Text {
  var path = ""
  for year in years {
    y = y_of(year.hours.rounded().by_hand, ceiling).to_fixed(1)
    path.add(if path.is_empty() { "M{x_of(year.number)} {y}" } else { "V{y}" })
    path.add("h{column_width}")
  }

  path
}

view Axes(ceiling: Int) {
  for quarter in 0..=4 {
    y = y_of(ceiling * quarter / 4, ceiling)
    <path class="grid" d="M{left} {y}H{right}"/>
    <text class="hours-tick" x={left - 6} y={y + 4.0} text-anchor="end">
      {ceiling * quarter / 4}
    </text>
  }
  for year in [1890, 1895, 1900, 1905, 1910, 1915, 1920, 1925, 1929] {
    <text x={x_of(year) + column_width / 2} y={baseline + 17.0} text-anchor="middle">{year}</text>
  }
}

// Each purchase is named above its year, in a row of its own.
view Markers(years: [Year], top: Int) {
  purchases = years.flat_map(year => year.bought.map(invention => (year.number, invention)))

  for index, purchase in purchases key index {
    (x, y) = (x_of(purchase.0) + column_width / 2, top + 13 + index * row_height)
    is_near_edge = x > right - 100
    <path class="marker" d="M{x} {y - 9}V{baseline}"/>
    <text
      class="purchase"
      x={if is_near_edge { x - 4 } else { x + 4 }}
      y={y}
      text-anchor={if is_near_edge { "end" } else { "start" }}
    >
      {purchase.1.label}
    </text>
  }
}
