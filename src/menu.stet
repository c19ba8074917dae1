// The opening screen: how to play, and the choice of a script and a pace.
import extra/term_ui as ui
import extra/tui { Run }
import ./act { Act, Pace }
import ./controls
import ./look
import ./script { Script }
import ./spectator { Gesture }

pub type Menu { scripts: List<Frozen<Script>>, selected: Size = 0, pub readonly pace: Pace }
  where selected < scripts.size

pub fn Menu.new(take scripts: List<Script>, pace: Pace) -> Menu {
  require not scripts.is_empty()

  var shared_scripts = List<Frozen<Script>>()
  for script in take scripts { shared_scripts.push(Frozen.of(script)) }
  Menu { scripts: shared_scripts, pace }
}

pub fn Menu.chosen_act(self) -> Act { Act(@scripts[@selected], @pace) }

const banner = [
  "╦ ╦╔═╗╔╦╗╔═╗╦ ╦  ╔╦╗╦ ╦╔═╗  ╔╦╗╦ ╦╔╦╗╔╦╗╦ ╦",
  "║║║╠═╣ ║ ║  ╠═╣   ║ ╠═╣║╣    ║║║ ║║║║║║║╚╦╝",
  "╚╩╝╩ ╩ ╩ ╚═╝╩ ╩   ╩ ╩ ╩╚═╝  ═╩╝╚═╝╩ ╩╩ ╩ ╩ ",
]

pub fn Menu.show(edit self) {
  ui.with_size((columns, rows) => ui.column(gap: 1, padding: (2, 0), () => {
    // On a small screen, the introduction would leave no room for the scripts.
    if columns >= 76 and rows >= 22 {
      introduction()
    } else {
      ui.label("Watch the Dummy", style: look.exposed, align: :center)
    }

    ui.column(() => {
      @choose_script()
      @choose_pace()
    })
  }))
}

table advice(gesture: Gesture) -> Str {
  :head_turn    => "hides a word or two"
  :kick         => "hides a whole phrase, but wears thin at once"
  :eyebrow_lift => "hides a few letters, and is soon fresh again"
}

fn introduction() {
  ui.column(() => for line in banner { ui.label(line, style: look.exposed, align: :center) })
  ui.styled_text([
    Run { text: "You can't say " },
    Run { text: "B M P", style: look.lit(look.exposed) },
    Run { text: " without closing your lips. Just before each one, move the dummy so that " },
    Run { text: "nobody is watching you. Vary it: they tire of repeats." },
  ])

  ui.column(
    padding: (2, 0),
    () => for gesture in Gesture.all {
      ui.styled_text([
        Run { text: " {controls.key_for(gesture)} ", style: look.lit(look.key) },
        Run { text: " {gesture.title.pad_end(14)}", style: look.strong },
        Run { text: advice(gesture) },
      ])
    },
  )
}

const script_columns = [
  ui.TableColumn { title: "Script", width: :fill },
  ui.TableColumn { title: "Marked", width: :fixed(8), align: :right },
  ui.TableColumn { title: "Time", width: :fixed(8), align: :right },
]

fn Menu.choose_script(edit self) {
  ui.panel("Tonight's bill", padding: (1, 0), () => {
    @selected = ui.table_list(
      "scripts",
      script_columns,
      @scripts.size,
      @selected,
      (row, column) => {
        script = @scripts[row]
        seconds = (@pace.beat * script.length()).seconds()
        match column {
          0 => ui.label(script.title)
          1 => ui.label("{script.marked_count}", align: :right)
          else => ui.label("{seconds / 60}:{(seconds % 60).zero_pad(2)}", align: :right)
        }
      },
    )
  })
}

fn Menu.choose_pace(edit self) {
  var chosen: Size = Int(@pace)
  ui.row(gap: 1, padding: (2, 0), () => {
    ui.label("Pace:")
    ui.tabs("pace", Pace.all.map(pace => pace.name), edit chosen, takes_focus: false)
    ui.label(
      "Your own script: watch-the-dummy FILE",
      style: look.faint,
      align: :right,
      width: :fill,
    )
  })

  @pace = Pace.all[chosen]
}
