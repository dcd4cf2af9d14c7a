// The words and buttons around the picture.
import icons { Icon }
import viewport
import widgets/tabs
import ./brush
import ./captions { Situation }
import ./controls { Pace }
import ./rules/experiments { Experiment }
import ./rules/operations { Operation }
import ./rules/slides { Slide }
import ./rules/tools { EyeTool, Tool }

pub view Heading() {
  live situation = Situation {
    operation: controls.operation,
    experiment: controls.experiment,
    phase: controls.phase,
    can_grow: controls.can_grow,
    room: controls.room,
    grown_at: controls.grown_at,
  }

  <header>
    <hgroup>
      <h1>"Nerves Find Their Places"</h1>
      <p role="status" class.notice={@situation.is_of_another_room()}>
        <span>{@situation.caption()}</span>
      </p>
    </hgroup>
    <dl>
      <Count label="Growing" count={controls.census.growing} tip="Still searching"/>
      <Count
        label="In place"
        count={controls.census.in_place}
        tip="Landed where they would on an untouched sheet"
      />
      <Count
        label="Elsewhere"
        count={controls.census.elsewhere}
        tip="Landed somewhere else, and carry their light there"
      />
      <Count
        label="Withered"
        count={controls.census.withered}
        tip="Found no room, and carry nothing"
      />
      <Figure
        label="In order"
        text={controls.in_order.map(percent => "{percent}%") else "–"}
        is_faint={controls.in_order is none}
        tip="Of the landed pairs that are neighbors in the eye, the share that are neighbors on the sheet too"
      />
    </dl>
  </header>
}

view Count(label: Str, count: Int, tip: Str) {
  <Figure label={label} text={count.with_commas()} is_faint={count == 0} tip={tip}/>
}

view Figure(label: Str, text: Str, is_faint: Bool, tip: Str) {
  <div data-tip={tip} tabindex="0" class.zero={is_faint}><dt>{label}</dt><dd>{text}</dd></div>
}

table Group | label: Str {
  eye       | "Eye"
  sheet     | "Sheet"
  growth    | "Growth"
}

// These are sizes of the window, in pixels. style.css has them as 1079 and 500, and has to be
// changed with them.
const wide = 1080
const short = 500

// A large window shows all of the groups at once, and any other has a tab for each.
pub view Toolbar(is_upright: Bool) {
  var open = Group.eye
  live shows_all = viewport.width >= wide and viewport.height > short

  <footer class.tabbed={not @shows_all}>
    if @shows_all {
      for group in Group.all {
        <section class="group {group.name}" aria-label={group.label}>
          <Trays group={group} is_upright={is_upright}/>
        </section>
      }
    } else {
      <tabs.Tabs
        id="groups"
        aria-label="Controls"
        items={Group.all}
        selected={@open}
        on.select={@open = value}
      >
        view label(group) { {group.label} }
      </tabs.Tabs>
      <tabs.Panel id="groups" class="group {@open.name}">
        <Trays group={@open} is_upright={is_upright}/>
      </tabs.Panel>
    }
    <GrowAndUndo/>
  </footer>
}

view Trays(group: Group, is_upright: Bool) {
  match group {
    :eye => <EyeTrays is_upright={is_upright}/>
    :sheet => <SheetTrays/>
    :growth => <GrowthTrays/>
  }
}

view EyeTrays(is_upright: Bool) {
  <Tray title="Operate on the eye" kind="operations">
    for operation in Operation.all {
      <button
        aria-pressed={controls.operation == operation}
        on.click={controls.ask(:operate(operation))}
      >
        {operation.label}
      </button>
    }
  </Tray>
  <Tray title="Or work by hand" kind="tools">
    for tool in EyeTool.all {
      <button
        aria-pressed={brush.eye_tool == tool}
        data-tip={tool.purpose}
        on.click={brush.choose_for_eye(tool)}
      >
        {tool.label}
      </button>
    }
    <button
      data-tip="Give the eye a quarter turn, clockwise"
      on.click={controls.ask(:turn(is_upright))}
    >
      "Turn"
    </button>
  </Tray>
  <Tray title="Show it a slide" kind="slides">
    for slide in Slide.all {
      <button aria-pressed={controls.slide == slide} on.click={controls.ask(:show(slide))}>
        {slide.label}
      </button>
    }
  </Tray>
}

view SheetTrays() {
  <Tray title="Experiment on the sheet" kind="experiments">
    for experiment in Experiment.all {
      <button
        aria-pressed={controls.experiment == experiment}
        on.click={controls.ask(:run(experiment))}
      >
        {experiment.label}
      </button>
    }
  </Tray>
  <Tray title="Or paint it" kind="tools">
    for tool in Tool.all {
      <button
        aria-pressed={brush.tool == tool}
        data-tip={tool.purpose}
        on.click={brush.choose(tool)}
      >
        {tool.label}
      </button>
    }
  </Tray>
}

const crowds_tip = "Whether tips give way where it's crowded. Try it with half removed"

const room_tip =
  "How many fibers each landing place takes. Those that have landed stay if you lower it"

view GrowthTrays() {
  <Tray title="Growth" kind="paces">
    for pace in Pace.all {
      <button
        aria-label={pace.label}
        data-tip={pace.label}
        aria-pressed={controls.pace == pace}
        on.click={controls.set_pace(pace)}
      >
        <Icon name={pace_icon(pace)}/>
      </button>
    }
    <label data-tip={crowds_tip}>
      <input
        type="checkbox"
        role="switch"
        data-tip={crowds_tip}
        checked={controls.avoids_crowds}
        on.change={controls.set_avoids_crowds(checked)}
      />
      "Avoid crowds"
    </label>
  </Tray>
  <div class="choices rooms" role="group" aria-label="Room" data-tip={room_tip}>
    <span>"Room"</span>
    for room in 1..=3 {
      <button
        aria-label="Room {room}"
        data-tip={room_tip}
        aria-pressed={controls.room == room}
        on.click={controls.set_room(room)}
      >
        "{room}"
      </button>
    }
  </div>
}

view GrowAndUndo() {
  <div class="choices grow-and-undo">
    <button
      class="primary"
      class.waiting={controls.phase == :preparing and controls.can_grow}
      disabled={not controls.can_grow}
      on.click={controls.ask(:grow)}
    >
      <Icon name={icons.sprout}/>
      if controls.phase == :preparing { "Grow" } else { "Regrow" }
    </button>
    <button
      disabled={not controls.can_undo}
      aria-keyshortcuts="Control+Z Meta+Z"
      on.click={brush.undo()}
    >
      "Undo"
    </button>
  </div>
}

table pace_icon(pace: Pace) -> icons.Drawing {
  :paused => icons.pause
  :normal => icons.play
  :fast   => icons.fast_forward
}

view Tray(title: Str, kind: Literal, children: view()) {
  <div class="tray {kind}" role="group" aria-label={title}>
    <h2>{title}</h2>
    <div class="choices">children()</div>
  </div>
}
