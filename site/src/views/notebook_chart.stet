// A chart of one bell's settings, which fills in as they're tried.
import widgets/tabs
import ../rules/bells { Bell, Height, Notch, Setting, height_step, highest, last_notch }
import ../state/desk
import ../state/notebook_page
import ../state/save
import ../state/tower
import ../words { stroke_count }

const cell_width = 22
const cell_height = 15
const margin = 36
const grid_width = last_notch * cell_width
const grid_height = (highest / height_step + 1) * cell_height

// A setting with this many strokes is drawn at full strength.
const busiest = 19.0

fn left(notch: Notch) -> Int { margin + (notch - 1) * cell_width }

fn top(height: Height) -> Int { (highest - height) / height_step * cell_height }

pub view NotebookChart() {
  live shown = notebook_page.shown(tower.plan)

  <section class="notebook" aria-label="Ringer's notebook">
    <header>
      <h2>"Notebook"</h2>
      <tabs.Tabs
        id="notebook"
        aria-label="Bells"
        items={Bell.all}
        selected={@shown}
        on.select={notebook_page.turn_to(value)}
      >
        view label(bell) { <span class="name bell-{bell.name}">{bell.title}</span> }
      </tabs.Tabs>
    </header>
    <tabs.Panel id="notebook"><Chart bell={@shown}/></tabs.Panel>
    <p>"The strokes that each setting gave. Pick a square to set it."</p>
  </section>
}

view Chart(bell: Bell) {
  live current = tower.plan.of(bell)

  <svg
    class="bell-{bell.name}"
    viewBox="0 -2 {margin + grid_width + 8} {grid_height + 18}"
    role="img"
    aria-label="The {bell.title}'s strokes, by its height and the length of its clapper"
  >
    for height in 0..=highest by height_step {
      if height % 30 == 0 {
        <text class="side" x={margin - 6} y={top(height) + 11}>"{height}°"</text>
      }
      for notch in 1..=last_notch {
        <Square bell={bell} setting={Setting { height, notch }}/>
      }
    }
    for notch in 1..=last_notch by 3 {
      <text class="foot" x={left(notch) + cell_width / 2} y={grid_height + 13}>
        "{bell.clapper_cm(notch)} cm"
      </text>
    }
    <rect
      class="current"
      x={left(@current.notch)}
      y={top(@current.height)}
      width={cell_width}
      height={cell_height}
      rx="3"
    />
  </svg>
}

// Picking a square is a short cut for a pointer. From a keyboard, the sliders do the same.
view Square(bell: Bell, setting: Setting) {
  live count = save.notebook.count(bell, setting)
  live is_allowed = setting.height >= desk.lowest
  live name = "{setting.height}°, {bell.clapper_cm(setting.notch)} cm"

  <g
    class="square"
    role="presentation"
    class.barred={not @is_allowed}
    transform="translate({left(setting.notch)} {top(setting.height)})"
    data-tip={if @count is some(count) { "{@name}: {stroke_count(count)}" } else { @name }}
    on.click={if @is_allowed { tower.adjust(bell, setting) }}
  >
    <rect class="blank" width={cell_width} height={cell_height} rx="3"/>
    if @count is some(count) {
      <rect
        class="tried"
        width={cell_width}
        height={cell_height}
        rx="3"
        fill-opacity={0.12 + 0.45 * F64(count) / busiest}
      />
      <text class="count" x={cell_width / 2} y="11.5">"{count}"</text>
    }
  </g>
}
