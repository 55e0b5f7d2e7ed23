// The sliders and the button under the garden.
import ./keys
import ./physics/aim { Aim, least_degrees, most_degrees, most_power, most_tumble }
import ./play

pub view Controls() {
  <form class="controls dark" on.submit={play.toss()}>
    <fieldset>
      <Slider
        label="Arc"
        reading="{play.aim.degrees}°"
        least={least_degrees}
        most={most_degrees}
        setting={play.aim.degrees}
        on.slide={play.set_aim(Aim { ..play.aim, degrees: value })}
      />
      <Slider
        label="Power"
        reading="{play.aim.power}%"
        least={0}
        most={most_power}
        setting={play.aim.power}
        on.slide={play.set_aim(Aim { ..play.aim, power: value })}
      />
      <Slider
        label="Tumble"
        reading={describe_tumble(play.aim)}
        least={-most_tumble}
        most={most_tumble}
        setting={play.aim.tumble}
        on.slide={play.set_aim(Aim { ..play.aim, tumble: value })}
      />
      // A button that was really disabled would lose the focus at every toss.
      <button id="toss" class="toss {play.aimer.name}" aria-disabled={not play.can_toss}>
        "Toss"
      </button>
    </fieldset>
  </form>
}

view Slider(label: Str, reading: Str, least: Int, most: Int, setting: Int, on.slide: Int) {
  <label class="slider">
    <span>{label}</span>
    <span class="reading">{reading}</span>
    <input
      type="range"
      aria-label={label}
      aria-valuetext={reading}
      min={least}
      max={most}
      value={setting}
      on.keydown={keys.press_in(:slider, event)}
      on.input={on.slide(value)}
    />
  </label>
}

// The arrow turns the way that the snake will.
fn describe_tumble(aim: Aim) -> Text {
  if aim.tumble == 0 { return "none" }
  "{if aim.tumble > 0 { "↺" } else { "↻" }} {aim.spin().abs().to_degrees().to_fixed(0)}°/s"
}
