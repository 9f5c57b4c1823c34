// The machines and the lists that the commands' tests start from. Each runs the real main on a
// simulated machine, with its list in the folder `farm`.
import server/scenarios { CommandResult, run_command }
import /src/main

// Runs a command on the list in the folder `farm`, expects it to succeed, and returns its output.
pub fn farm(command: Str, input: Str = "") -> Text {
  result = run_command("farm {command}", input: input)
  expect result.stderr == "" and result.exit_code == 0
  result.stdout
}

// Runs a test's commands on a machine that has no list.
pub fn with_machine(scene: fn()) { scenarios.run(main.main, autostart: false, scene: scene) }

fn init(folder: Str) {
  expect run_command("{folder} init --seed 1") == CommandResult {}
}

pub fn make_list(folder: Str, batch: Str) {
  init(folder)
  expect run_command("{folder} apply", input: batch) == CommandResult {}
}

pub fn make_three_fields(folder: Str) {
  init(folder)
  for field in ["7 40", "3 50", "12 10"] {
    expect run_command("{folder} set {field}") == CommandResult {}
  }
}

// The list is as `init` left it.
pub fn with_blank_farm(scene: fn()) {
  with_machine(() => {
    init("farm")
    scene()
  })
}

// The list has three fields, and no districts.
pub fn with_farm(scene: fn()) {
  with_machine(() => {
    make_three_fields("farm")
    scene()
  })
}

pub fn with_farm_of(batch: Str, scene: fn()) {
  with_machine(() => {
    make_list("farm", batch)
    scene()
  })
}

// The folder `twin` has a second list with the same seed and fields, to compare `farm` with.
pub fn with_twins(batch: Str, scene: fn()) {
  with_farm_of(batch, () => {
    make_list("twin", batch)
    scene()
  })
}

// Field 7 ends up alone in district 5, fields 3, 9 and 12 in district 20, and field 15 in none.
pub const spring_batch = "set 3 50 20\nset 7 40 5\nset 12 10 5\nset 9 0 20\nset 15 8 5\n"
  + "set 12 11 20\nset 3 0\nset 7 44\nremove 15\nset 15 6\n"

pub fn with_spring_farm(scene: fn()) { with_farm_of(spring_batch, scene) }

// District 5 has fields 3 and 7, and district 20 has 12 and 15.
const districted_batch = "set 7 40 5\nset 3 50 5\nset 12 10 20\nset 15 12 20\n"

pub fn with_districted_farm(scene: fn()) {
  with_twins(districted_batch, () => {
    scenarios.write_file("plan", "20 2\n5 1\n")
    scene()
  })
}

// Samples 1 and 2 each have one pick, in both lists. The plan's survey has three.
pub fn with_started_samples(scene: fn()) {
  with_districted_farm(() => {
    for list in ["farm", "twin"] {
      expect run_command("{list} draw 1 1").exit_code == 0
      expect run_command("{list} survey 2", input: "20 1\n").exit_code == 0
    }

    scene()
  })
}

pub const top_ups: [Str; 2] = ["draw 1 3 --top-up", "survey 2 plan --top-up"]

// Folders that earlier builds wrote, with what those builds printed. See saved_folders/make.sh.
const saved_folders = embed "../../saved_folders/"

pub fn saved_file(format: Int, name: Str) -> [u8] {
  (_, bytes) = saved_folders.first_where(((path, _)) => path == "format_{format}/{name}")
    else panic("the saved folder has this file")
  bytes
}

pub fn with_saved_farm(format: Int, scene: fn()) {
  with_machine(() => {
    for name in ["pages", "journal"] {
      scenarios.write_file("farm/{name}", saved_file(format, name))
    }

    scene()
  })
}

// Commands that print all that's stored, apart from the generator's state.
pub const state: List<Text> = ["farm list", "farm classes", "farm picks", "farm check"]

pub const district_state: List<Text> = [
  "farm list --districts",
  "farm districts",
  "farm picks --districts",
  "farm check",
]

pub table DistrictChange | arguments: Str {
  move                   | "farm set 7 11 20"
  new_district           | "farm set 12 10 6"
  remove                 | "farm remove 3"
  survey                 | "farm survey 1 plan"
}
